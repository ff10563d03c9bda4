// A sign is one drawing that somebody made for a good.
import ./drawings { Drawing }
import ./goods { Good }
import ./traders { Name }

pub type Author = founders | trader(Name)

// Only a trader's name is all in lower case, so a trader can't pass for anyone else.
pub fn Author.title(self) -> Text {
  match self {
    :founders => "Founders"
    :trader(name) => name
  }
}

pub data Sign { good: Good, drawing: Drawing, author: Author }
