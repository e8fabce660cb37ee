// The five columns of figures that the weigh sheet and "Day by day" both have.
import fields
import extra/data_table { Column }
import ../../share/climb { JudgedDay }
import ./cells { Amount, Share, TimeWorked }
import ./words

// The values that those columns sort by. A table's row holds them in a field named `figures`.
pub data Figures {
  minutes: Int? = none,
  target: Int? = none,
  whole: Int? = none,
  broken: Int? = none,
  share: Int? = none,
}

pub Figures is fields.Fields

pub fn Figures.of(day: JudgedDay) -> Figures {
  Figures {
    minutes: day.weights.minutes,
    target: day.target,
    whole: day.weights.whole,
    broken: day.weights.broken,
    share: words.whole_tenths(day.weights.whole, day.weights.broken),
  }
}

pub fn figure_columns(share_class: HtmlName? = none) -> List<Column> {
  [
    data_table.column("figures.minutes", "Time", searchable: false),
    data_table.column("figures.target", "Target", searchable: false),
    data_table.column("figures.whole", "Whole", searchable: false),
    data_table.column("figures.broken", "Broken", searchable: false),
    data_table.column("figures.share", "Whole share", cell_class: share_class, searchable: false),
  ]
}

pub view FigureCell(figures: Figures, field: Str) {
  match field {
    "figures.minutes" => <TimeWorked minutes={figures.minutes}/>
    "figures.target" => <Amount grams={figures.target}/>
    "figures.whole" => <Amount grams={figures.whole}/>
    "figures.broken" => <Amount grams={figures.broken}/>
    "figures.share" => <Share tenths={figures.share}/>
    else => {}
  }
}
