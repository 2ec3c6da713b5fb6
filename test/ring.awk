# Prints a ring network as JSON, a part at a time. Call grid() first, and then add the spans, the
# arcs and the requests, in that order.

function grid(first_thz, spacing_ghz, channels) {
  printf "{\"grid\":{\"first_thz\":%s,\"spacing_ghz\":%s,\"channels\":%d}",
    first_thz, spacing_ghz, channels
}

# Begins the next item of a list, and the list itself if it's a new one.
function begin_item(list, name) {
  if (list == open_list) printf ","
  else printf "%s,\"%s\":[", open_list ? "]" : "", list
  open_list = list
  printf "{\"name\":\"%s\"", name
}

function finish() { print "]}" }

# Returns the names of this many steps around a ring of this size, as the items of a list. The
# stride is 1 or -1.
function names(prefix, first, count, size, stride,    step, items) {
  for (step = 0; step < count; step++)
    items = items (step ? "," : "") "\"" prefix (first + stride * step + size) % size "\""
  return items
}

# Adds the ring's next span. They're named s0, s1 and so on.
function span(strength_ps, axis_degrees) {
  begin_item("spans", "s" span_count++)
  printf ",\"strength_ps\":%.3f,\"axis_degrees\":%d}", strength_ps, axis_degrees
}

# Adds this many assorted spans of under 1 ps.
function weak_spans(count,    i) {
  for (i = 0; i < count; i++) span(i * 379 % 1000 / 1000, i * i % 179)
}

# Adds an arc over this many spans in a row.
function arc(name, direction, first_span, count) {
  begin_item("arcs", name)
  printf ",\"direction\":\"%s\",\"spans\":[%s]}",
    direction, names("s", first_span, count, span_count, 1)
}

# Adds a request, whose route comes from names(). The last two arguments may be left out.
function request(name, route, rate_gbps, budget_ps, width_ghz, channel) {
  begin_item("requests", name)
  printf ",\"route\":[%s],\"rate_gbps\":%d,\"budget_ps\":%d", route, rate_gbps, budget_ps
  if (width_ghz) printf ",\"width_ghz\":%s", width_ghz
  if (channel) printf ",\"channel\":%d", channel
  printf "}"
}
