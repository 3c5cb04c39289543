// A failure, in words for the operator. `is_disk_full` marks a publication that ran out of room.
pub data Problem { message: Text, is_disk_full: Bool = false }
