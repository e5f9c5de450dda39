// What a figure says, in a form that's the same in all languages.
import time { Date }
import ./conventions { TimeUnit }
import ./exact { Factor }
import ./findings { Category }
import ./numerals { Number }

pub type Unit = bare | named(Text) | date | time(TimeUnit) | reference(kind: Text)

// A bare number counts as an amount, since it may be one whose currency is in a heading.
pub fn Unit.category(self) -> Category {
  match self {
    :bare | :named(_) | :date => :amount
    :time(_) => :duration
    :reference(_) => :reference
  }
}

pub type Content =
  | number(Number)
  | no_number  // for a currency that's only named, as in "all sums are in CHF"
  | day(Date)
  | target(Text)  // A reference's target is kept as it's written, so 4.10 isn't 4.1.

pub data Value { unit: Unit, content: Content }

pub fn Value.number(self) -> read Number? {
  if @content is :number(number) { number } else { none }
}

// Only exact conversions are made. A month isn't 30 days, and a deadline of one day doesn't end
// when one of 24 hours does.
table smaller_unit(unit: TimeUnit) -> (TimeUnit, Factor)? {
  :hour                                     => (:minute, 60)
  :week                                     => (:day, 7)
  :year                                     => (:month, 12)
  :minute or :day or :working_day or :month => none
}

pub fn Value.in_smallest_unit(take self) -> Value {
  if @unit is :time(unit)
      and smaller_unit(unit) is some((smaller, factor))
      and @content is :number(number) {
    return Value { unit: :time(smaller), content: :number(number.scaled(factor)) }
  }

  self
}

pub Value is Shown {
  fn text(self) -> Text {
    content = match @content {
      :number(:exact(value)) => value.text()
      :number(:undecided(value)) => "{value} or {value.times(1000)}"
      :number(:unreadable(_)) => "unreadable"
      :no_number => "no number"
      :day(date) => date.text()
      :target(target) => target
    }

    match @unit {
      :bare | :date => content
      :reference(kind) => "{kind} {content}"
      :named(name) => "{content} {name}"
      :time(unit) =>
        "{content} {unit.name.replace("_", " ")}{if content == "1" { "" } else { "s" }}"
    }
  }
}
