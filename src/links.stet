// Works out where the links in a folder lead.
import file_details
import io
import system
import ./tree { Entry }

// Linux gives up after this many links.
const max_hops = 40

// `root` is the folder's absolute path, with links resolved. `leading_to` has the links that end up
// at each path below it.
pub type Links { root: Text, by_path: Map<Text, Link>, leading_to: Map<Text, List<Text>> }

// It has no `route` if it ends in a loop.
data Link { target: Text, route: Route? }

// `destination` is absolute, and needn't exist. A route `stays_inside` if it never goes above the
// folder, so it would work the same in a copy. One that `comes_back` into it would reach the
// original from a copy. `steps` has each path in the folder that it names.
data Route { destination: Text, stays_inside: Bool, comes_back: Bool, steps: List<Text> }

pub fn Links.among(entries: [Entry], top: Path) -> Links {
  root = io.real_path(top)
  folder = io.Folder.open_to_read(top)
  var links = Links { root, by_path: Map(), leading_to: Map() }
  for entry in entries {
    if entry.kind is not :link { continue }
    target = system.decode_file_name(file_details.link_target_in(folder, entry.path))
    links.by_path[entry.path] = Link { target, route: follow(root, entry.path, target) }
    if links.destination_inside(entry.path) is some(destination) {
      links.leading_to.get_or_insert(destination, []).push(entry.path)
    }
  }

  links
}

fn follow(root: Str, link: Str, target: Str) -> Route? {
  var here = names_in("{root}/{link}"), pending = List<Text>(), next: Text? = target
  var hops = 0, stays_inside = true, comes_back = false, steps = List<Text>()
  loop {
    if next.take() is some(text) {
      hops += 1
      if hops > max_hops { return none }
      if text.starts_with("/") { here.clear() } else { _ = here.pop() }
      pending.append(names_in(text).reversed())
    }

    if not tree.is_within(absolute(here), root) {
      stays_inside = false
    } else if not stays_inside {
      comes_back = true
    }

    name = pending.pop()
      else return Route { destination: absolute(here), stays_inside, comes_back, steps }
    if name == ".." {
      _ = here.pop()
    } else {
      here.push(name)
      path = absolute(here)
      if path.strip_prefix("{root}/") is some(inside) { steps.push(inside) }
      next = target_at(path)
    }
  }
}

// Returns none unless there's a link there that this user can follow.
fn target_at(path: Str) -> Text? {
  target = file_details.link_target(system.any_path(path)) catch e {
    if is_dead_end(e) { return none }
    fail e
  }

  system.decode_file_name(target)
}

fn is_dead_end(error: io.Error) -> Bool {
  error.reason is :denied | :missing | :invalid | :not_folder
}

fn names_in(path: Str) -> List<Text> {
  path.split('/').filter(name => name != "" and name != ".").map(name => Text(name))
}

fn absolute(names: [Text]) -> Text { "/{names.join("/")}" }

fn Links.at(self, link: Str) -> read Link {
  from self

  @by_path.get(link) else panic("every link has been followed")
}

// Returns where a link ends up, if that's below the folder's top. It may get there by an absolute
// path, or by way of other folders.
pub fn Links.destination_inside(self, link: Str) -> Text? {
  Text(try (try @at(link).route).destination.strip_prefix("{@root}/"))
}

// Returns the absolute path where a link ends up, if that's no part of the folder.
pub fn Links.destination_outside(self, link: Str) -> Text? {
  destination = (try @at(link).route).destination
  if tree.is_within(destination, @root) { none } else { destination }
}

// Returns the links that lead outside the folder to where one of these does, or below that.
pub fn Links.sharing_outside_with(self, links: [Text]) -> List<Text> {
  places = Set.of(links.filter_map(link => @destination_outside(link)))
  @by_path.keys().filter(link => {
    @destination_outside(link) is some(place) and tree.is_within_any(place, places)
  })
}

// Returns none unless the link leads outside the folder, to a regular file that can be read.
pub fn Links.open_outside_file(self, link: Str) -> io.File? {
  path = system.any_path(try @destination_outside(link))
  {
    if io.stat(path)?.kind is :file { some(io.open(path)) } else { none }
  } catch e {
    if is_dead_end(e) { return none }
    fail e
  }
}

// Returns none unless the link leads to a folder that's apart from this one, and can be read.
pub fn Links.open_outside_folder(self, link: Str) -> io.Folder? {
  place = try @destination_outside(link)
  if tree.is_within(@root, place) { return none }
  io.Folder.open_to_read(system.any_path(place)) catch e {
    if is_dead_end(e) { return none }
    fail e
  }
}

// Returns each link that leads to `path` or to a folder above it, and the name that it gives
// `path`.
pub fn Links.other_names(self, path: Text) -> List<(Text, Text)> {
  var names = List<(Text, Text)>()
  for destination in tree.folders_above(path) + [path] {
    links = @leading_to.get(destination) else continue
    for link in links { names.push((link, link + path[destination.size..])) }
  }

  names
}

// The target that a link needs in a copy of the folder, to lead to the same place in that copy or
// to the same place outside. Its own could lead back to the original from there, or to nothing.
pub fn Links.target_in_copy(self, link: Str) -> Text {
  Link { target, route: some(route) } = @at(link) else return @at(link).target
  if route.stays_inside { return target }
  if tree.is_within(route.destination, @root) {
    return relative_target("{@root}/{link}", route.destination)
  }

  can_climb_out = not target.starts_with("/") and names_in(target).has("..")
  if can_climb_out or route.comes_back { route.destination } else { target }
}

// Returns the paths that a copy of the folder has to have, for a link that stays in it to be
// followed.
pub fn Links.steps_in_copy(self, link: Str) -> List<Text> {
  route = @at(link).route else return []
  if route.stays_inside { route.steps } else { [@destination_inside(link)].filter_map(it => it) }
}

pub fn Links.is_dead(self, link: Str) -> Bool {
  found = io.stat(system.any_path("{@root}/{link}")) catch e {
    if is_dead_end(e) { return true }
    fail e
  }

  found is none
}

pub fn Links.is_redirected(self, link: Str) -> Bool { @target_in_copy(link) != @at(link).target }

fn relative_target(link: Str, destination: Str) -> Text {
  (from, to) = (names_in(link.cut_last('/').0), names_in(destination))
  var common = 0
  while common < from.size and to.get(common) == from[common] { common += 1 }
  names = List.filled(from.size - common, Text("..")) + to[common..]
  if names.is_empty() { "." } else { names.join("/") }
}

expect relative_target("/top/a/b/link", "/top/a/c/d") == "../c/d"
expect relative_target("/top/link", "/top") == "."
