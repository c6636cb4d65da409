// Inputs that several modules' tests share.
const week_3_file: [u8] = embed "../demo/week-3.json"

pub fn week_3() -> Text { week_3_file.utf8_lossy() }
