// All that's saved about a cave, apart from its shape. The rules for changing it are in cave.stet.
import json { Json }
import ./grid { Cell }

// Each visit gets a number that's never used again, so a dead explorer can't be mistaken for a
// living one, as could happen with a process id.
pub type Id = Size

// A name is shown on other people's terminals.
pub type Name = Text where is_name(it), "must be some printable text"

fn is_name(text: Str) -> Bool {
  not text.is_blank() and text.char_list().all(char => not char.is_unsafe_to_print())
}

pub data Explorer { name: Name, at: Cell }

pub type News = entered(Name) | went_out(Name)

pub data Ledger {
  explorers: Map<Id, Explorer> = Map(),
  next_id: Id = 0,
  news: List<News> = [],  // the latest, oldest first
}

pub Ledger is Json { is_saved = true }

const news_kept = 5

pub fn announce(edit news: List<News>, take item: News) {
  news.push(item)
  if news.size > news_kept { _ = news.remove(0) }
}

expect Name.of("Zoë") is not none
expect Name.of(" ") is none
expect Name.of("a\x1b[2J") is none
