// One page's main text and detours, as the steps of the layout pass them on.
part layout_tally

import ./blocks { Block, in_blocks, in_lines }
import ./document { Role }
import ./footnotes { Ending }

// A detour before the main text has been numbered. `anchor_id` is the id of a word of the page's
// main text, or none to offer it where the page begins. The rest of a footnote `continues` it.
pub data Aside { role: Role, blocks: List<Block>, anchor_id: Size?, continues: Ending? = none }

pub data PageLayout { main: List<Block>, asides: List<Aside> }

pub fn PageLayout.blocks_in(self, role: Role) -> List<Block> {
  claim every id: Size { in_blocks(result, id) == in_role(@asides, role, id) } by {
    blocks.sum_of_joined(
      @asides.filter(aside => aside.role == role),
      aside => aside.blocks,
      block => in_lines(block.lines, id),
    )
  }

  @asides.filter(aside => aside.role == role).flat_map(aside => aside.blocks)
}
