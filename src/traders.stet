// The players.
import server/store
import ./clerks { Clerk }
import ./drawings { Drawing }
import ./goods { Good }

// Everyone sees a name, so it has only lower-case letters. It also has to fit under a picture.
pub type Name = Text where is_name(it)

fn is_name(text: Str) -> Bool { 2 <= text.size <= 10 and text.bytes.all(c => c is 'a'..='z') }

pub type SealHash = [u8; 32]

// What a trader's customer wants, and who will read the order.
pub data Errand { good: Good, clerk: Clerk }

pub data Trader { seal: SealHash, errand: Errand, coins: Size = 0 }

pub data TraderIndexes { coins: store.Index<Int> }

pub TraderIndexes is store.Indexes<Name, Trader> {
  fn add_keys(edit self, _name: Name, trader: Trader) { @coins.add(trader.coins) }
}

// A customer takes a coin off this for each stroke that they have to wait through.
pub const full_price = drawings.max_strokes + 1

pub fn pay_for(drawing: Drawing) -> Int { full_price - drawing.stroke_count() }
