# What the scripts that stand in for a user share. They source this from the package's folder.

package=$PWD
projects=$(mktemp -d)
trap 'rm -rf "$projects"' EXIT

# Makes a project with this name as README.md says, and changes to its folder.
enter_new_project() {
  stet new "$projects/$1" tool empty
  cd "$projects/$1"
  stet add "$package" studio/salvo
  echo "  may use tasks, Log, Clock" >>package.stet
}

# Prints README.md's block of code or output that has this text.
example() {
  awk -v wanted="$1" '
    /^```[a-z]/ { code = ""; next }
    /^```/ { if (index(code, wanted)) { printf "%s", code; found = 1 }; next }
    { code = code $0 "\n" }
    END { exit !found }
  ' "$package/README.md"
}

# Prints README.md's first program with the later examples added, and all of their imports on top.
readme_program() {
  local code
  code=$(example "fn main(" && example "fn play_after_match(" && example "fn fire_for_operator(")
  grep '^import' <<<"$code"
  grep -v '^import' <<<"$code"
}
