// A step, with the places in the notes that it was read from.
import ../rules/steps { Step }
import ./quantities { Tag }
import ./tokens { Span }

// Where the notes give a step's temperature and its hold. If they give just one, it stands for
// both.
pub data Source { target: Span, hold: Span }

// `tag` is the hold's, and is none if the step has no hold.
pub data NotedStep { step: Step, tag: Tag?, source: Source }

pub fn steps_of(noted: [NotedStep]) -> List<Step> { noted.map(it => it.step) }
