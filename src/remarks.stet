// A clerk's own words: the reason for retiring a clock, or the note on settling or unsettling.

pub type Remark = Text
  where not it.is_blank() and it.size <= 200, "must be 1 to 200 bytes, and not blank"
