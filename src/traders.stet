// The players.

// Everyone sees a name, so it has only lower-case letters. It also has to fit under a picture.
pub type Name = Text where is_name(it)

fn is_name(text: Str) -> Bool { 2 <= text.size <= 10 and text.bytes.all(c => c is 'a'..='z') }

pub type SealHash = [u8; 32]

pub data Trader { seal: SealHash, coins: Size = 0 }
