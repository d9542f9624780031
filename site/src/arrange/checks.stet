// Lists the flags in words, and lets the circle switch its rules.
import icons { Icon }
import ../drawing/cloth { Swatch }
import ../rules/flags { Flag }
import ../rules/inches
import ../rules/quilt { Quilt }
import ../rules/tiles { Meeting }
import ../state/document
import ../state/hand
import ./flag_number { FlagNumber }

pub view Flags() {
  listed = document.listed

  <section class="flags" aria-label="Flags">
    <h2>"Flags " <small>"{document.flagged.size}"</small></h2>
    if document.flagged.is_empty() {
      if makers_waiting(document.quilt).is_empty() {
        <p class="all-clear"><Icon name={icons.circle_check}/>{why_clear(document.quilt)}</p>
      } else {
        <p class="muted">{why_clear(document.quilt)}</p>
      }
    }
    <ol>
      for i, flag in listed.singles key i { <FlagRow flag={flag} number={i + 1}/> }
      if not listed.crowded_out.is_empty() {
        <CrowdedOut makers={listed.crowded_out} number={listed.singles.size + 1}/>
      }
    </ol>
  </section>
}

fn why_clear(quilt: Quilt) -> Text {
  rules = quilt.rules
  if not (rules.fabrics_apart or rules.makers_inside or rules.makers_apart) {
    return "Every rule is switched off."
  }

  if quilt.layout.placed.is_empty() { return "Nothing is placed yet." }
  waiting = makers_waiting(quilt)
  if not waiting.is_empty() { return "Still waiting for a spot: {waiting.join(", ")}." }
  "This layout keeps the circle's rules."
}

// They aren't flagged while there's an empty spot, but the rule on inside spots isn't kept yet.
fn makers_waiting(quilt: Quilt) -> List<Text> {
  if not quilt.rules.makers_inside { return [] }
  quilt.makers().filter(maker => not quilt.is_on_quilt(maker))
}

view FlagRow(flag: Flag, number: Int) {
  <li>
    <button class="flag plain" on.click={go_to(flag)}>
      <FlagNumber number={number} is_maker={flag is not :same_fabric(_, _)}/>
      <span class="words"><strong>{headline(flag)}</strong> <small>{detail(flag)}</small></span>
      if flag is :same_fabric(_, fabric) { <Swatch fabric={fabric}/> }
    </button>
  </li>
}

// No move would help, so there's no block to choose.
view CrowdedOut(makers: [Text], number: Int) {
  <li class="flag">
    <FlagNumber number={number} is_maker={true}/>
    <span class="words">
      <strong>"{makers.size} makers are only at the edges"</strong> <small>
        {makers.join(", ")}
      </small>
    </span>
  </li>
}

fn headline(flag: Flag) -> Text {
  match flag {
    :same_fabric(_, fabric) =>
      "{document.quilt.fabrics.get(fabric)?.name else "A fabric"} meets itself"
    :same_maker(_, maker) => "Two of {maker}'s blocks meet"
    :edges_only(maker) => "{maker} is only at the edges"
    :left_out(maker) => "{maker} isn't on the quilt"
  }
}

fn detail(flag: Flag) -> Text {
  match flag {
    :same_fabric(meeting, _) | :same_maker(meeting, _) => place_of(meeting)
    :edges_only(maker) => "At {document.quilt.spots_of(maker).map(spot => spot.name()).join(", ")}"
    :left_out(_) => "Swap one of their blocks in from the basket."
  }
}

fn place_of(meeting: Meeting) -> Text {
  length = inches.show(meeting.length())
  corner = if meeting.is_at_corner() { " at a corner" } else { "" }
  strip = if meeting.has_strip_between { ", across a strip" } else { "" }
  "{meeting.first.name()} and {meeting.second.name()}, for {length}{corner}{strip}"
}

// Chooses a block that could be moved to clear the flag.
fn go_to(flag: Flag) {
  quilt = copy document.quilt
  spots = match flag {
    :same_fabric(meeting, _) | :same_maker(meeting, _) =>
      List.filled(1, meeting.first) + [meeting.second]
    :edges_only(maker) => quilt.spots_of(maker)
    :left_out(maker) =>
      return hand.choose(quilt.basket().first_where(block => block.maker == maker)?.id)
  }

  spot = spots.min_by(it => quilt.layout.is_pinned(it)) else return
  hand.choose(quilt.block_at(spot)?.id)
}

pub view RuleSwitches() {
  rules = document.quilt.rules

  <section class="rules" aria-label="The circle's rules">
    <h2>"The circle's rules"</h2>
    <Switch
      label="Keep matching fabrics apart"
      is_on={rules.fabrics_apart}
      on.flip={document.change(it => it.rules.fabrics_apart = value)}
    />
    <div class="under">
      <Switch
        label="Even with a filler strip between"
        is_on={rules.across_strips}
        is_disabled={not rules.fabrics_apart}
        on.flip={document.change(it => it.rules.across_strips = value)}
      />
    </div>
    <Switch
      label="Keep a maker's blocks apart"
      is_on={rules.makers_apart}
      on.flip={document.change(it => it.rules.makers_apart = value)}
    />
    <Switch
      label="Give every maker an inside spot"
      is_on={rules.makers_inside}
      on.flip={document.change(it => it.rules.makers_inside = value)}
    />
    if rules.makers_inside { <RoomInside/> }
  </section>
}

view RoomInside() {
  layout = document.quilt.layout
  (inside, makers) =
    (layout.spots().count(spot => layout.is_inside(spot)), document.quilt.makers().size)

  if inside < makers {
    <p class="no-room">
      "This layout has {inside.with_noun("inside spot", "inside spots")} for {makers.with_noun("maker", "makers")}, so the last rule can't be met in full."
    </p>
  }
}

view Switch(label: Str, is_on: Bool, is_disabled: Bool = false, on.flip: Bool) {
  <label>
    <input
      type="checkbox"
      role="switch"
      checked={is_on}
      disabled={is_disabled}
      on.change={on.flip(checked)}
    />
    {label}
  </label>
}
