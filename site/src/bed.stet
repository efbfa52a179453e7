// The record of every grain. Other modules can only move grains by these methods, so none can be
// lost, doubled or recolored, whatever the physics does.
import ./grain { Column, Grain, bed_depth, grain_count, tank_width }
import ./motion { Motion }
import ./pigment { Pigment }

pub data Loose { grain: Grain, motion: Motion }

// `pigments` has each grain's color. A grain either rests in one of the `columns`, which are
// stacked from the floor up, or is `loose`.
pub type Bed {
  pub readonly pigments: List<Pigment>,
  pub readonly columns: List<List<Grain>>,
  pub readonly loose: List<Loose>,
} where pigments.size == grain_count and columns.size == tank_width
  // Every grain is in exactly one place.
  claim every grain: Grain {
    @columns.sum(stack => stack.count_of(grain)) + @loose.count(it => it.grain == grain) == 1
  }
  claim @columns.sum(stack => stack.size) + @loose.size == grain_count
  // There are as many grains of each color as were poured.
  claim every color: Pigment {
    @columns.sum(stack => stack.count(it => @pigments[it] == color))
        + @loose.count(it => @pigments[it.grain] == color)
      == @pigments.count_of(color)
  }

// A grain that rests in one cell is in no other, and isn't loose.
pub proof fn rests_only_at(bed: Bed, column: Column, row: Size) {
  require row < bed.columns[column].size
  claim every other, stack in bed.columns {
    every level, it in stack {
      if it == bed.columns[column][row] { other == column and level == row }
    }
  }

  claim every it in bed.loose { it.grain != bed.columns[column][row] }
}

// A loose grain is in no column, and is listed once.
pub proof fn is_loose_once(bed: Bed, index: Size) {
  require index < bed.loose.size
  claim every stack in bed.columns { not stack.has(bed.loose[index].grain) }
  claim every other, it in bed.loose {
    if it.grain == bed.loose[index].grain { other == index }
  }
}

// A level bed, with every grain at its home.
pub fn Bed.pour(take pigments: List<Pigment>) -> Bed {
  require pigments.size == grain_count
  claim result.pigments == pigments and result.loose.is_empty()
  claim every it: Grain {
    result.columns[grain.home_column(it)].get(grain.home_row(it)) == it
  }

  var columns = List.filled(tank_width, List<Grain>())
  for next in 0..grain_count {
    invariant columns.size == tank_width and columns.sum(stack => stack.size) == next
    invariant every column: Column {
      columns[column].size == (next + tank_width - 1 - column) / tank_width
    }

    invariant every it in 0..next { columns[it % tank_width].get(it / tank_width) == it }
    invariant every it: Grain {
      columns.sum(stack => stack.count_of(it)) == if it < next { 1 } else { 0 }
    }

    invariant every color: Pigment {
      columns.sum(stack => stack.count(it => pigments[it] == color))
        == pigments[..next].count_of(color)
    }

    columns[grain.home_column(next)].push(next)
  }

  Bed { pigments, columns, loose: [] }
}

pub fn Bed.height(self, column: Column) -> Size { @columns[column].size }

// The height of the tallest column.
pub fn Bed.peak(self) -> Size {
  claim every stack in @columns { stack.size <= result }
  claim any stack in @columns { stack.size == result }

  @columns.map(stack => stack.size).max() else panic("a bed has columns")
}

// Sets the top grain of a column loose, if it has one.
pub fn Bed.lift(edit self, column: Column, motion: Motion) {
  claim @pigments == old @pigments

  top = @columns[column].pop() else return
  @loose.push(Loose { grain: top, motion })
}

// Lays a loose grain on top of a column. The last loose grain takes its index.
pub fn Bed.land(edit self, index: Size, column: Column) {
  require index < @loose.size
  claim @pigments == old @pigments
  claim @columns[column] == old @columns[column] + [old @loose[index].grain]

  landed = @loose.swap_remove(index)
  @columns[column].push(landed.grain)
}

// Tips the top grain of one column, if it has one, onto another.
pub fn Bed.tip(edit self, from: Column, to: Column) {
  claim @pigments == old @pigments

  top = @columns[from].pop() else return
  @columns[to].push(top)
}

// Lets `change` move each loose grain.
pub fn Bed.steer(edit self, change: fn(Grain, edit Motion)) {
  claim @pigments == old @pigments

  for edit it in @loose { change(it.grain, edit it.motion) }
}

// Orders the loose grains from the highest to the lowest.
pub fn Bed.sort_loose(edit self) {
  claim @pigments == old @pigments

  @loose.sort_by(it => -it.motion.y)
}

pub data Tally { resting: Int, moving: Int }

// Counts the grains where they are now.
pub fn Bed.tally(self) -> Tally {
  claim result.resting + result.moving == 96_000

  Tally { resting: @columns.sum(stack => stack.size), moving: @loose.size }
}

// Counts the grains of one color where they are now, and always finds as many as were poured.
pub fn Bed.count(self, pigment: Pigment) -> Int {
  claim result == @pigments.count_of(pigment)

  @columns.sum(stack => stack.count(it => @pigments[it] == pigment))
    + @loose.count(it => @pigments[it.grain] == pigment)
}

// Counts the grains of one color that are above the original surface, at rest or moving.
pub fn Bed.count_raised(self, pigment: Pigment) -> Int {
  // Of all that were poured, it leaves out just those that rest or move below the surface. The
  // claim and its proof say 150 where the code says `bed_depth`, so that the constant is checked
  // too.
  claim result
    == @pigments.count_of(pigment)
      - @columns.sum(stack => stack[..min(150, stack.size)].count(it => @pigments[it] == pigment))
      - @loose.count(it => @pigments[it.grain] == pigment and not (it.motion.y >= 150.0))

  prove every stack in @columns {
    stack.count(it => @pigments[it] == pigment)
      == stack[..min(150, stack.size)].count(it => @pigments[it] == pigment)
        + stack[min(150, stack.size)..].count(it => @pigments[it] == pigment)
  }

  prove @columns.sum(stack => stack.count(it => @pigments[it] == pigment))
    == @columns.sum(stack => stack[..min(150, stack.size)].count(it => @pigments[it] == pigment))
      + @columns.sum(stack => stack[min(150, stack.size)..].count(it => @pigments[it] == pigment))
  prove @loose.count(it => @pigments[it.grain] == pigment)
    == @loose.count(it => @pigments[it.grain] == pigment and not (it.motion.y >= 150.0))
      + @loose.count(it => @pigments[it.grain] == pigment and it.motion.y >= 150.0)
  @columns.sum(stack => stack[min(bed_depth, stack.size)..].count(it => @pigments[it] == pigment))
    + @loose.count(it => @pigments[it.grain] == pigment and it.motion.y >= bed_depth)
}

pub data Stock { key pigment: Pigment, grains: Int }

// There's one line for each of these colors, with its true count, and no other line.
pub spec fn is_stock_of(lines: [Stock], pigments: [Pigment]) -> Bool {
  opaque
  every line in lines {
    line.grains == pigments.count_of(line.pigment) and line.grains > 0
  }
    and every color in pigments { lines.any(line => line.pigment == color) }
    and every later, line in lines {
      every earlier in 0..later { lines[earlier].pigment != line.pigment }
    }
}

// The count of each color that the bed has.
pub fn Bed.stock(self) -> List<Stock> {
  claim is_stock_of(result, @pigments)

  Pigment.all
    .map(pigment => Stock { pigment, grains: @count(pigment) })
    .filter(line => line.grains > 0)
}
