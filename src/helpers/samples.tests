// Tables, and options for them, that the tests of several rules use.

pub const paid_2023 = """
  Cumulative paid claims
  Accident year    1    2    3
  2021           100  150  175
  2022           110  160
  2023           120
  """

pub const records_2023 = """
  accident_year,first_age,last_age,first_calendar_year,last_calendar_year,paid,running_total
  2021,1,1,2021,2021,100,100
  2021,2,2,2022,2022,50,150
  2021,3,3,2023,2023,25,175
  2022,1,1,2022,2022,110,110
  2022,2,2,2023,2023,50,160
  2023,1,1,2023,2023,120,120

  """

// Transposed, and with 10 of accident year 2021's payments moved from 2023 to 2022, and 5 added to
// accident year 2023's.
pub const paid_2024 = """
  Incremental,2021,2022,2023,2024
  12,100,110,125,130
  24,60,50,70,
  36,15,30,,
  48,5,,,
  """

pub const bare = "100 150 175\n110 160\n120\n"

pub const bare_options = "--layout left --first-year 2021 --amounts running"

pub const rising = "AY,1,2,3\n2021,100,150,175\n2022,110,160\n2023,120\n"

pub const lumped_2024 = "Cumulative\nAY 1 2+\n2022 110 190\n2023 120 200\n2024 130\n"

pub const prior_2023 = """
  Cumulative paid
  AY      2020   2021   2022   2023
  Prior  4,100  4,600  4,850  4,950
  2020     500    900  1,100  1,200
  2021            550  1,000  1,230
  2022                   600  1,080
  2023                          640
  """

pub const statutory_2023 = """
  Cumulative paid
  Year,2020,2021,2022,2023
  Prior,000,500,750,850
  2020,500,900,1100,1200
  2021,XXX,550,1000,1230
  2022,XXX,XXX,600,1080
  2023,XXX,XXX,xxx,640
  """

pub const bare_note = "read with no headings down the side or across the top; the oldest accident year has 100, 150, 175\n"
