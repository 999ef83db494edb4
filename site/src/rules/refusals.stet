// Why a change to the library wasn't made. `desk.explain` puts each reason in a volunteer's words.
import time { Date }
import ./crops { Variety }

pub type Refusal =
  // A jar's count would fall below none, or pass a million.
  | too_few_seeds(left: Int)
  | too_many_seeds(number: Int, seeds: Int)
  | already_used(seeds: Int)
  | used_beyond_pours(seeds: Int)
  // A day or a harvest year is out of order.
  | in_the_future
  | before_harvest
  | before_pour(Date)
  | before_last_sending(Date)
  | harvest_after_entry(Date)
  | harvest_after_return(Date)
  | older_than_parent(harvest_year: Int)
  | newer_than_child(number: Int, harvest_year: Int)
  // Returned seed would join another variety.
  | unlike_parent(number: Int, variety: Variety)
  // A jar and a grow-out still depend on each other.
  | with_growers(List<Text>)
  | returned_jar_is_shelved(number: Int)
  // A pour isn't allowed, as pour.stet decides.
  | same_jar
  | different_varieties
  | mixes_returned_seed(number: Int)
  | mixes_harvest_years(from_year: Int, into_year: Int)
  | towel_waiting(number: Int)
  | mixes_uncounted_seed(from: Int, into: Int)
  | mixes_weaker_seed(weaker: Int, likely: Int, stronger: Int, low: Int)
  | takes_variety_off_list
  // A pour can't be taken back.
  | poured_jar_removed(number: Int)
  | poured_seed_used(number: Int, left: Int, poured: Int)
  // Another tab changed the library first.
  | no_such_jar
  | no_such_entry
  | label_changed
  | no_such_grow_out
  | already_ended
  | already_open
