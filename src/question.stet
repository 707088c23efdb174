// What a riddle asks for. One value chooses both the verse's last stanza and the number that
// answers it.
import ./carry { Bit }

// `kings` is how many penguins the answer counts besides the marchers.
pub table Question | kings: Bit {
  marchers         | 0
  great_square     | 1
}
