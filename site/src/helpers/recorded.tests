// The puzzles that dive 42 stood for when the page was first released. Saves and links hold only a
// dive's number, so if a test disagrees with this record, mend the code and leave the record alone.

// The stranger is numbered from 1, and the arms are spelled as `spellings` does it.
pub data RecordedRound { stranger: Int, companion_arms: Text, stranger_arms: Text }

pub const dive_42: List<RecordedRound> = [
  RecordedRound {
    stranger: 1,
    companion_arms: "(((..).).) ((..).) ((..).) ((..).) ((..).)",
    stranger_arms: "(((..).).) ((..)(..)) ((..).) ((..).) (..)",
  },
  RecordedRound {
    stranger: 3,
    companion_arms: "((..)(..)) ((..)(..)) ((..).) ((..).) (..)",
    stranger_arms: "((..)(..)) ((..).) ((..).) ((..).) ((..).)",
  },
  RecordedRound {
    stranger: 1,
    companion_arms: "(((..).)(..)) (((..).).) ((..)(..)) ((..).) ((..).)",
    stranger_arms: "(((..).).) (((..).).) ((..)(..)) ((..)(..)) ((..).)",
  },
  RecordedRound {
    stranger: 3,
    companion_arms: "(((..).)((..).)) (((..).).) ((..)(..)) ((..).) (..)",
    stranger_arms: "(((..)(..)).) (((..).)(..)) ((..)(..)) ((..).) (..)",
  },
  RecordedRound {
    stranger: 3,
    companion_arms: "((((..).).)(..)) (((..).).) (((..).).) (((..).).) ((..)(..))",
    stranger_arms: "((((..).).).) (((..).)(..)) (((..).).) (((..).).) ((..)(..))",
  },
  RecordedRound {
    stranger: 1,
    companion_arms: "((((..).).).) (((..).)(..)) (((..).)(..)) (((..).).) ((..).)",
    stranger_arms: "((((..).).)(..)) (((..).)(..)) (((..).).) (((..).).) ((..).)",
  },
  RecordedRound {
    stranger: 1,
    companion_arms: "(((((..).).).)(((..)(..)).)) (((..).)(..)) ((..)(..)) ((..)(..)) (..)",
    stranger_arms: "(((((..).)(..)).)(((..).).)) (((..).)(..)) ((..)(..)) ((..)(..)) (..)",
  },
  RecordedRound {
    stranger: 1,
    companion_arms: "(((((..).).).)((((..).).).)) (((..).)(..)) ((..)(..)) ((..).) ((..).)",
    stranger_arms: "(((((..)(..)).).)(((..).).)) (((..).)(..)) ((..)(..)) ((..).) ((..).)",
  },
  RecordedRound {
    stranger: 3,
    companion_arms: "((((((..).).).).)((((..).).)(..))) ((((..).).).) (((..).)(..)) (((..).).) ((..).)",
    stranger_arms: "((((((..).).).)(..))((((..).).).)) ((((..).).).) (((..).)(..)) (((..).).) ((..).)",
  },
  RecordedRound {
    stranger: 2,
    companion_arms: "((((((..).).).)((((..).).).)).) ((((..).).).) (((..).)((..).)) (((..).).) ((..).)",
    stranger_arms: "((((((..)(..)).).)(((..).).)).) ((((..).).).) (((..).)((..).)) (((..).).) ((..).)",
  },
]
