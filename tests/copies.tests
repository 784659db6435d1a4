import bundling { Drawing }
import ./audit { Network }
import ./helpers { weave }

fn are_drawn_as_one(drawing: Drawing, a: Int, b: Int) -> Bool {
  drawing.curves[a] == drawing.curves[b] and drawing.curves[a].bundle is not none
}

test "in a crowd that's listed twice, each link is drawn and bundled with its copy" {
  set_time_limit(120s)
  once = weave(110)
  drawing = Network { ..once, links: once.links + once.links }.draw()
  for link in 0..110 { expect are_drawn_as_one(drawing, link, link + 110) }
  expect drawing.ink.saved() >= 0.7
}

test "so is the one link of a crowd that has a copy" {
  set_time_limit(120s)
  once = weave(250)
  drawing = Network { ..once, links: once.links + [once.links[122]] }.draw()
  expect are_drawn_as_one(drawing, 122, 250)
}
