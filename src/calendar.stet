// Which dates are business days.
import json { Json }
import time { Date }

pub table Weekday | number: Int {
  monday          | 1
  tuesday         | 2
  wednesday       | 3
  thursday        | 4
  friday          | 5
  saturday        | 6
  sunday          | 7
}

pub data Calendar { closed_on: List<Weekday> = [], holidays: Set<Date> = Set() }

pub Calendar is Json

pub fn Calendar.is_business_day(self, date: Date) -> Bool {
  not @holidays.has(date) and not @closed_on.any(weekday => weekday.number == date.weekday())
}

pub fn Calendar.is_always_closed(self) -> Bool {
  Weekday.all.all(weekday => @closed_on.has(weekday))
}
