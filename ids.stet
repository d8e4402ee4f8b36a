// How a store names its episodes. Only the store can make an id, or read its tag.

part of store

// A store numbers its episodes from 0 as they're opened, and never uses a number twice. The tag is
// that store's, so no other takes the episode for one of its own.
pub type EpisodeId { tag: Int, pub readonly number: Size }

pub EpisodeId is Equal

// The episode has been finished or abandoned, or is another ring's.
pub data NotOpen { episode: EpisodeId }

pub NotOpen is Shown {
  fn text(self) -> Text { "episode {@episode.number} isn't open" }
}

// Two stores share no state that could count them, so each draws its tag at random.
fn new_tag() -> Int uses Random { clock.random_id(Int.max_value()) }

// This is the package's only panic. At ten million calls a second, it's two centuries away.
pub fn out_of_numbers() -> never {
  panic("a ring can number only 2^56 episodes, and 2^56 steps in each")
}
