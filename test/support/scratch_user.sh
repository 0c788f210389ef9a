# For scripts that try the package as a user would. Read it with `.` from the project's top.
#
# It sets `package` to that folder, and `scratch` to an empty one that's removed at the end.

package=$PWD
scratch=$(mktemp -d)
trap 'rm -rf "$scratch"' EXIT

# Moves to a new project in the scratch folder, and adds the package to it as local/crpow. The
# arguments say what kind of project, as they do for `stet new .`.
new_user() {
  cd "$(mktemp -d "$scratch/XXXXXX")"
  stet new . "$@" > /dev/null
  if ! stet add "$package" local/crpow > "$scratch/added" 2>&1; then
    cat "$scratch/added" >&2
    exit 1
  fi
}
