// An amount of time in each pay category.
import ./pay { Category }

// The figures are minutes, and may be negative.
pub data Hours { regular: Int = 0, overtime: Int = 0, double_time: Int = 0 }

pub fn Hours.of(category: Category, minutes: Int) -> Hours {
  match category {
    :regular => Hours { regular: minutes }
    :overtime => Hours { overtime: minutes }
    :double_time => Hours { double_time: minutes }
  }
}

pub fn Hours.minutes_in(self, category: Category) -> Int {
  match category {
    :regular => @regular
    :overtime => @overtime
    :double_time => @double_time
  }
}

pub fn Hours.total(self) -> Int { @regular + @overtime + @double_time }

pub fn Hours.add(edit self, other: Hours) {
  @regular += other.regular
  @overtime += other.overtime
  @double_time += other.double_time
}

pub fn Hours.less(self, other: Hours) -> Hours {
  Hours {
    regular: @regular - other.regular,
    overtime: @overtime - other.overtime,
    double_time: @double_time - other.double_time,
  }
}
