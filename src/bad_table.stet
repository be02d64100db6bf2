// The text can't be read as a triangle.
pub data BadTable { reason: Text }
