// Once a question is answered, this frames the overlap that settles it.
import ../places { point }
import ../world { World }
import ./marks { Mark }

pub fn marks_for(world: World) -> List<Mark> {
  open = world.challenge()?.quiz else return []
  asked = open.pair() else return []
  if open.mark() is none { return [] }

  bed = world.tank().bed
  stacks = bed.columns[asked.from..asked.to]
  bases =
    stacks.filter_map(stack => stack.find_where(it => bed.pigments[it] == asked.older.pigment))
  bottom = F64(bases.min() else return []) - 2.0
  top = F64(stacks.map(stack => stack.size).max() else return []) + 2.0
  (left, right) = (F64(asked.from), F64(asked.to))
  corners = [
    point(left, bottom),
    point(left, top),
    point(right, top),
    point(right, bottom),
    point(left, bottom),
  ]
  marks.outlined_path(corners)
}
