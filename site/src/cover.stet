// The stencils that are down on a card, from the first to the latest.
import ./geometry { Disc, card_height, card_width }
import ./region { Region }
import ./stencil { LaidStencil }

pub const most_stencils = 12

pub spec fn is_covered(stencils: [LaidStencil], x: Int, y: Int) -> Bool {
  any stencil in stencils { stencil.covered.has(x, y) }
}

pub spec fn touches_a_stencil(stencils: [LaidStencil], disc: Disc) -> Bool {
  any stencil in stencils { stencil.covered.meets(disc) }
}

// The stencils are merged once, so that twelve cost a throw no more than one does.
pub type Cover {
  pub readonly stencils: List<LaidStencil>,
  pub readonly covered: Frozen<Region>,
  pub readonly uncovered: Frozen<Region>,
}
  claim every y in 0..card_height {
    every x in 0..card_width {
      @covered.has(x, y) == is_covered(@stencils, x, y)
        and @uncovered.has(x, y) == not is_covered(@stencils, x, y)
    }
  }

pub fn Cover.new(take stencils: List<LaidStencil>) -> Cover {
  claim result.stencils == stencils

  uncovered = Region.union(stencils.map(stencil => stencil.covered)).inverse()
  Cover { stencils, covered: Frozen.of(uncovered.inverse()), uncovered: Frozen.of(uncovered) }
}

pub fn Cover.touches(self, disc: Disc) -> Bool {
  claim result == touches_a_stencil(@stencils, disc)

  @covered.touches(disc)
}
