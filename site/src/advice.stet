// The hint above the card, which says what to try next.
import ./card { Card, most_loose }
import ./kit { Kit }
import ./wet_glue { WetGlue }

pub fn hint(card: Card, wet_glue: WetGlue, kit: Kit) -> Text {
  is_wet = not wet_glue.drying.is_empty()
  is_heaped = card.loose.size == most_loose
  if wet_glue.is_all_under_stencils and is_heaped {
    return "All the wet glue is covered, and the card is heaped. Lift a stencil."
  }

  if wet_glue.is_all_under_stencils and kit.tool == :slide {
    return "All the wet glue is covered. Drag to slide the latest stencil."
  }

  if wet_glue.is_all_under_stencils {
    return "All the wet glue is covered. Lift a stencil to use it."
  }

  if is_heaped { return "The card can't hold any more loose dots. Tip it." }
  if kit.tool == :confetti and not is_wet and not card.loose.is_empty() {
    return "No glue is wet. Tip the card to see what stuck."
  }

  figure = kit.glue_motif.figure
  match kit.tool {
    :confetti if is_wet => "Click the card to throw, or drag to sweep the dots along."
    :confetti if card.stuck_count() > 0 => "It's all dry. Save it, or draw more glue on top."
    :confetti => "Nothing will stick yet. Pick a glue, and draw first."
    :stencil if not card.can_lay() => "No more stencils fit. Lift one to lay another."
    :stencil => stencil_hint(kit)
    :slide if card.has_stencil() => "Drag anywhere on the card to slide the latest stencil."
    :slide => "There's no stencil to slide. Lay a Shield or a Window."
    :bottle if kit.glue_motif.has_no_letters() => "Type some words to write in glue."
    :bottle if figure == :words => "Click to write, or drag to set the size and slant."
    :bottle if figure != :freehand => "Click to place the {figure.name}, or drag to size it."
    :bottle if is_wet => "Keep drawing, or pick a color to throw."
    :bottle if card.has_stencil() => "Drag to draw in glue, or Coat all that's uncovered."
    :bottle => "Drag on the card to draw in glue."
  }
}

fn stencil_hint(kit: Kit) -> Text {
  (cut, motif) = (kit.cut.label, kit.stencil_motif)
  match motif.figure {
    :freehand => "Drag a loop to lay a {cut}. A straight line will close it."
    :words if motif.has_no_letters() => "Type some words to cut as a stencil."
    :words => "Click to lay a {cut} of words, or drag to size it."
    else => "Click to lay a {motif.figure.stencil_name.lower_ascii()} {cut}, or drag to size it."
  }
}
