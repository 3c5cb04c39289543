// A failure, in words for the operator.
pub data Problem { message: Text }
