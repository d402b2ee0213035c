// Shows students' names. A name is a stranger's text, so every view draws it through these.
import ./names { Name }

// Without a <bdi>, a name that's written from right to left would take its neighbors with it.
pub view StudentName(name: Name) { <bdi>{name}</bdi> }

// Gives "Ada, Ben and Cy", with `ending` after each name.
pub view StudentNames(listed: [Name], ending: Str = "") {
  for i, name in listed key i {
    if i > 0 {
      if i == listed.size - 1 { " and " } else { ", " }
    }
    <StudentName name={name}/>{ending}
  }
}
