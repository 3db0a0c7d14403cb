// An ordinary night and a tide are told in the same shape, but in their own words. This is that
// shape, which tale.stet and spring_tide.stet each fill in.
import ../rules/circle { Circle }
import ../rules/game { Game }
import ../rules/night { Kind, Night }
import ./spring_tide
import ./tale

pub data Telling {
  // These are as in "Monday’s tide" and "Try this tide again".
  after_day: Str,
  noun: Str,
  chapter: fn(Night) -> Chapter,
  // This is what Eilidh calls a print from an earlier verse.
  old_print: Str,
  loss: fn(Game) -> Loss,
  prizes: Prizes,
  // Where there are several strangers, the words keep track of them: after each heading, after a
  // visitor's greeting, and in the picture's description.
  heading_count: fn(Circle) -> Text = no_count,
  naming_count: fn(Circle) -> Text = no_count,
  describes_visitors: Bool = false,
}

// `greetings` has what each visitor says, in the order that they're met.
pub data Chapter { title: Text, opening: Text, greetings: List<Text>, parting: Text }

// `print` is what to call the print that could have been counted back, and `no_print` is said if
// there wasn't one.
pub data Loss { heading: Text, escape: Text, print: Str, no_print: Str, comfort: Str }

// `aim` follows a score that's too low to earn its prize.
pub data Prizes { called: Str, all_named: Str, none_wasted: Str, score: fn(Game) -> Text, aim: Str }

fn no_count(_circle: Circle) -> Text { "" }

pub table telling_of(kind: Kind) -> Telling {
  :ordinary => tale.ordinary_night
  :tide     => spring_tide.tide
}

pub fn Telling.occasion(self, night: Night) -> Text { "{night.title}{@after_day}" }
