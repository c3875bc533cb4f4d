// A made-up numeracy course, and the made-up people who take it.
import ./course { Summary, Title }
import ./roll { ClassName, PersonName, Room }

pub table SampleTopic | title: Title             | summary: Summary {
  place_value         | "Place value"            | "Read, write and order numbers up to a million, as on a meter or a bill."
  adding              | "Adding and subtracting" | "Total a receipt and check your change, on paper and in your head."
  multiplying         | "Multiplying"            | "Use times tables and the grid method to count stock and price an order."
  dividing            | "Dividing"               | "Split a bill or share out a delivery, and decide what to do with the remainder."
  timetables          | "Time and timetables"    | "Read the 24-hour clock, plan a bus trip and work out the length of a shift."
  rounding            | "Rounding"               | "Round to the nearest ten or hundred, to see at a glance if an answer is sensible."
  fractions           | "Fractions"              | "Find a half, a third or three quarters of an amount, and say which is larger."
  decimals            | "Decimals"               | "Put tenths and hundredths in order, and match them to fractions."
  budgets             | "Money and budgets"      | "Plan a month's spending, and compare two phone contracts."
  measuring           | "Measuring"              | "Read a tape, a scale and a jug, and change between units."
  percentages         | "Percentages"            | "Work out a discount, a tip or a pay raise, starting from ten percent."
  ratio               | "Ratio"                  | "Scale a recipe up or down, and mix cleaner or concrete to the right strength."
  charts              | "Reading charts"         | "Get the facts from a bar chart or a line graph, and spot one that misleads."
  payslips            | "Payslips"               | "Check your hours, overtime and deductions against what you were paid."
}

pub table SampleTopic.needs(self) -> List<SampleTopic> {
  :place_value                => []
  :adding or :rounding        => [:place_value]
  :multiplying or :timetables => [:adding]
  :dividing                   => [:multiplying]
  :fractions                  => [:dividing]
  :decimals                   => [:place_value, :fractions]
  :budgets                    => [:adding, :rounding]
  :measuring                  => [:decimals]
  :percentages                => [:fractions, :decimals]
  :ratio                      => [:fractions]
  :charts                     => [:rounding]
  :payslips                   => [:timetables, :percentages]
}

// Each class has had the first `lessons` topics, one on each evening.
pub table SampleClass | title: ClassName | room: Room | lessons: Size {
  ash                 | "Ash"            | "Library"  | 6
  elm                 | "Elm"            | "Room 2"   | 7
  oak                 | "Oak"            | "Room 4"   | 10
}

pub type Tonight = here | gone_home | away

pub data SampleLearner {
  name: PersonName,
  class: SampleClass,
  tonight: Tonight,
  missed: List<SampleTopic>,
}

fn learner(
  name: PersonName,
  class: SampleClass,
  tonight: Tonight,
  missed: [SampleTopic],
) -> SampleLearner {
  SampleLearner { name, class, tonight, missed }
}

pub const learners: List<SampleLearner> = [
  learner("Amina Yusuf", :ash, :here, [:dividing, :timetables]),
  learner("Carlos Mendes", :ash, :here, [:timetables]),
  learner("Denise Carter", :ash, :here, [:multiplying]),
  learner("Hung Tran", :ash, :here, [:place_value]),
  learner("Joanne Pike", :ash, :away, [:dividing, :rounding]),
  learner("Kofi Mensah", :ash, :here, [:adding, :dividing]),
  learner("Olena Bondar", :ash, :away, []),
  learner("Bilal Hussain", :elm, :here, [:fractions]),
  learner("Grace Okafor", :elm, :here, [:dividing, :fractions]),
  learner("Ivan Petrov", :elm, :gone_home, [:fractions]),
  learner("Lucia Romero", :elm, :here, [:timetables, :rounding]),
  learner("Marcus Bell", :elm, :here, [:adding]),
  learner("Nadia Haddad", :elm, :here, [:timetables]),
  learner("Terry Walsh", :elm, :away, [:multiplying, :dividing]),
  learner("Esther Moyo", :oak, :here, [:decimals, :budgets]),
  learner("Farid Rahimi", :oak, :here, [:dividing, :timetables]),
  learner("Priya Nair", :oak, :here, []),
  learner("Rosa Delgado", :oak, :here, [:fractions, :measuring]),
  learner("Sean Doyle", :oak, :here, [:timetables, :rounding, :budgets]),
  learner("Wei Zhang", :oak, :away, [:decimals]),
  learner("Yvonne Clarke", :oak, :here, [:rounding]),
]
