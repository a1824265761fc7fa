// Claims that a user might make about their own code. Their program proves the package's claims
// again with its own functions in place, and those may panic on some values, as `+` does.
part of proved

pub fn calibrated(column: Column) -> Column {
  claim result.size == column.size
  claim every position, slot in column.contents() {
    if slot is :present(value) {
      result.contents()[position] is :present(raised) and raised == value + 100
    }
  }

  column.map(value => value + 100)
}
