// One experiment, which only its lab can see.
//
// It raises one variable by 100 points for a treated group, leaves a control group alone, and
// measures some other variables in both.
import ./game { LabKey }
import ./world { Variable }

pub type GroupSize = Int where 10 <= it <= 500

pub type Outcomes = List<Variable>
  where 1 <= it.size <= 11 and it.all(outcome => it.count(other => other == outcome) == 1),
    "must be 1 to 11 different variables"

pub data Design { cause: Variable, outcomes: Outcomes, group_size: GroupSize }

const setup_cost = 20

// Each reading costs a credit.
pub fn Design.cost(self) -> Size { setup_cost + 2 * @group_size * @outcomes.size }

pub data Study { lab: LabKey, design: Design, ordered_on_day: Size }
