// Inputs that several modules' tests share.
import settings { Secret }

const week_3_file: [u8] = embed "../demo/week-3.json"

pub fn week_3() -> Text { week_3_file.utf8_lossy() }

pub fn test_secret() -> Secret { Secret.of("test secret") }
