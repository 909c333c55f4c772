// The rows that the server saves. A form shows the message that follows each `where`.
import ../share/vocabulary { ConditionKind }

pub type UserName = Text
  where not it.is_blank() and it.char_count() <= 100, "Enter a name of up to 100 characters."

pub type ConditionName = Text
  where not it.is_blank() and it.char_count() <= 40, "Enter a name of up to 40 characters."

// Something that can bring a fault on, such as high wind or one of the instruments.
pub data Condition { name: ConditionName, kind: ConditionKind }
