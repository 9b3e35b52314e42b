// What can be wrong with a sketch or an overlay, and where.
import ./grid { Cell }

pub data Mistake { cell: Cell, problem: Problem }

pub table Problem   | message: Str {
  no_interval       | "expected a line such as `interval: 20 m` above the drawing"
  bad_interval      | "the interval must be a whole number of metres, from 1 to 4294967295"
  bad_scale         | "a scale must be like `scale: 50 m by 100 m`, in whole metres from 1 to 10000"
  tab               | "a tab has no fixed width, so use spaces"
  open_line         | "this line stops here, but a contour must be a closed loop"
  forked_line       | "this line could go on in more than one way; leave a space between the lines"
  crossed_lines     | "two lines cross here, which contours never do"
  label_too_large   | "a height must be at most 4294967295"
  broken_number     | "a height is in whole metres, written as `1200` or `1'200`"
  stray_character   | "this character isn't part of a line, a height or a hollow mark (v)"
  loose_hollow_mark | "this hollow mark isn't inside any contour"
  different_header  | "an overlay must have the sketch's interval, on the same line"
  different_scale   | "an overlay may leave the scale out, but any it gives must be the sketch's"
  different_drawing | "this is neither a route's letter nor what the sketch has here"
  reserved_letter   | "v marks hollows, so it can't name a route, and the sketch has none here"
  no_routes         | "there's no route on this overlay; draw one like Aaaaa"
  second_start      | "this route already has a start; only its first letter is a capital"
  forked_route      | "this route could go on in more than one way; keep it from touching itself"
  detached_route    | "this letter isn't joined to the capital that starts its route"
}
