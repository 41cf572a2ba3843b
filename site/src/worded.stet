// A table searches its rows' fields, and not what their cells draw. So a row whose cells add words
// of their own, such as "Lacks 1", carries those in a field, for a column to name in `also_shows`.
import fields
import format

pub data Worded<T> { record: format.Flat<T>, words: Text }

pub Worded<T: fields.Fields> is fields.Fields

pub fn Worded.new<T>(take record: T, words: Str) -> Worded<T> {
  Worded { record: format.Flat(record), words }
}
