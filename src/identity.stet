// How players, their connections and markets are told apart.

// The name of a player or a market. Others see it, so it can't pass for anything else.
pub type Name = Text where is_name(it)

fn is_name(word: Str) -> Bool {
  2 <= word.size <= 12
    and word[0] is 'a'..='z'
    and word.bytes.all(byte => byte is 'a'..='z' | '0'..='9')
}

// Stands for one connection. It's never used again, though a name may be.
pub type PlayerId = distinct Int
