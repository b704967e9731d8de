// A set of bookings in words, for Compare help and the journal.
import ../rules/plan { Bookings }
import ../rules/staff { Help }
import ./dates { ShortDate }

// A caption begins "Temp preparer from", and the same in a sentence is "the temp preparer from".
pub type Setting = caption | sentence

table name(help: Help, setting: Setting, is_first: Bool) -> Text {
  _ | :caption  | true  => help.title
  _ | :caption  | false => help.title.lower_ascii()
  _ | :sentence | _     => "the {help.title.lower_ascii()}"
}

// Each helper who's booked, with their first day. The preparer comes first, whoever starts sooner.
pub view Starts(bookings: Bookings, setting: Setting) {
  for at, hire in bookings.hires() key at {
    if at > 0 { " and " }
    "{name(hire.help, setting, at == 0)} from " <ShortDate day={hire.starts_on}/>
  }
}
