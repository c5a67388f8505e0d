// The letters that a form prints in front of a series' codes, such as the INV in INV-15NM-709X.

pub type Label = Text where 2 <= it.size <= 3 and it.bytes.all(byte => byte.is_letter())
