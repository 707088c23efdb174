// The riddles. Each has two stanzas that tell the story, and a third that asks its question.
import ./question { Question }
import ./squares { Count }

// Each says that there are so many equal squares. The # stands for their number.
const parades: List<Text> = [
  """
    One morning the penguins marched down to the bay
    In # squares, in their finest array,
    Each square just as deep as its front rank was wide,
    And each the same size as the square by its side.
    """,
  """
    The moon was still up, and the snow lying new,
    When # squares of penguins marched through.
    Each square had as many in rank as in file,
    And all were one size, in the old penguin style.
    """,
  """
    Far south, where the icebergs go nodding to sleep,
    Marched penguins in squares, with a promise to keep.
    There were # squares in the show,
    All equal in size, and all solemn and slow.
    """,
  """
    Hush now, little chick, and I'll tell of the floe
    Where penguins once went on parade in the snow,
    In # squares, solid and tight,
    All matching in number, all black and all white.
    """,
]

// Each says that with the king they make one square.
const kings: List<Text> = [
  """
    Their king, who had breakfasted late on some krill,
    Came sliding to join them, face down, from the hill.
    They shuffled about, and with him standing there
    They made, all together, one great solid square.
    """,
  """
    Their king watched alone, and he felt rather small,
    So they called him to come and be one with them all.
    With a flap and a hop, and with no bird to spare,
    The king and his marchers formed one mighty square.
    """,
  """
    "There's room for one more," said their king, "I believe,"
    And he stepped in among them, and none had to leave.
    They broke up their ranks, and they waddled with care
    Till the whole of them stood in a single full square.
    """,
  """
    The wind turned to bite, and their king gave a sneeze,
    So he joined the parade, out of fear he might freeze.
    They all huddled close in the glittering air,
    And the king was the last bird to fill one great square.
    """,
]

// Each asks for the least number of marchers, without the king.
const marchers_questions: List<Text> = [
  """
    Now tell me, my dear, it's a small thing to ask,
    And a child with a slate could be set to the task:
    Not counting the king, and as few as can be,
    How many were marching that day by the sea?
    """,
  """
    So count on your flippers, and take your own time;
    There's nothing to fear in this innocent rhyme.
    How many were marching before the king came?
    The least that will do is what wins you the game.
    """,
  """
    And here is a trifle to ponder at tea,
    No harder, I fancy, than counting to three:
    Of all the parades that could do such a thing,
    How big is the smallest, not counting the king?
    """,
  """
    Before you blow out your last candle tonight,
    Just jot down one number, and see if it's right:
    The fewest of penguins, the king set aside,
    That could ever have marched with such orderly pride.
    """,
]

const great_square_question = """
  Now here is my question, and then you may play:
  How many stood there in the great square that day?
  Count every last marcher, and count the king too,
  And give me the least that could possibly do.
  """

// The same number always gets the same verse for the same question.
pub fn riddle(count: Count, question: Question) -> Text {
  claim match question {
    :marchers => any stanza in marchers_questions { result.ends_with(stanza) }
    :great_square => result.ends_with(great_square_question)
  }

  // Cruel numbers favor certain remainders, so the choice comes from a hash's top bits.
  hash = u64(count) *% 0x9e37_79b9_7f4a_7c15
  parade = pick(parades, hash >> 56).replace("#", count.with_commas())
  asking = match question {
    :marchers => pick(marchers_questions, hash >> 40)
    :great_square => great_square_question
  }

  "{parade}\n\n{pick(kings, hash >> 48)}\n\n{asking}"
}

fn pick(stanzas: [Text], choice: u64) -> Str { stanzas[Int(choice) % stanzas.size] }
