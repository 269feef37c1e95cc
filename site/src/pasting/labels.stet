// What a table's station columns say, which a station remembers so as to know its own tables.
import json { Json }
import unicode
import ./columns { station_column_key }

// This is a column's name and a cell in it that isn't blank, both just as they were written.
pub data Label { column: Text, station: Text }
pub Label is Json

pub fn Label.shares_column(self, other: Label) -> Bool {
  station_column_key(@column) == station_column_key(other.column)
}

pub fn Label.agrees_with(self, other: Label) -> Bool {
  @shares_column(other) and unicode.name_key(@station) == unicode.name_key(other.station)
}
