// Makes fractions for tests, and takes them apart. It goes by their text, as a user does.
import ./fraction { Fraction }

pub fn number(text: Str) -> Fraction { fraction.parse(text) else panic("'{text}' isn't a number") }

pub fn ratio(top: Int, bottom: Int) -> Fraction { number("{top}/{bottom}") }

pub fn integer(text: Str) -> Int {
  text.to_int() else panic("'{text}' isn't a small whole number")
}

// The digits of a fraction's top and bottom, which may be too many for an Int.
fn written_terms(exact: Fraction) -> (Text, Text) {
  text = "{exact}"
  (top, bottom) = text.cut('/')
  (top, bottom else "1")
}

// A small fraction's top and bottom.
pub fn terms(exact: Fraction) -> (Int, Int) {
  (top, bottom) = written_terms(exact)
  (integer(top), integer(bottom))
}

pub fn float(exact: Fraction) -> F64 {
  (top, bottom) = written_terms(exact)
  (top.to_float() else panic("it's digits")) / (bottom.to_float() else panic("it's digits"))
}
