#!/bin/bash
{ trap 'echo "whichtool: this script is cut short" >&2; exit 1' EXIT; }
# Makes the folder of links that `whichtool pin` planned. It may be run more than once.
# Only the last line changes anything, and bash runs nothing in braces until it has read the }. So a
# copy that's cut short does nothing.
{
set -eu
shopt -s dotglob nullglob
export LC_ALL=C  # Names are bytes.

# Programs are started by `command -p`, since PATH may lead to a pinned ln or rm.

stop() {
  printf 'whichtool: %q %s\n' "$1" "$2" >&2
  exit 1
}

expect_executable() {
  [[ -f $1 && -x $1 ]] || stop "$1" "doesn't lead to an executable file"
}

# Stops unless a link with the text $1 will work once the folder $2 is made. A path that works now
# may not then, so it's followed a name at a time.
expect_link_will_work() {
  expect_executable "$1"
  local here= rest=$1/ name text links_followed=1
  while [[ $rest ]]; do
    name=${rest%%/*} rest=${rest#*/}
    if [[ ! -L $here/$name ]]; then
      here+=/$name
      continue
    fi

    [[ ! $here/ -ef $2 ]] || stop "$1" "now leads through a link in the folder"
    ((++links_followed <= 40)) || stop "$1" "now leads through too many links"
    text=$(command -p readlink -n -- "$here/$name" && echo .)
    [[ $text != /* ]] || here=
    rest=${text%.}/$rest
  done
}

enter_folder() {
  if [[ ! -d $1 ]]; then
    command -p mkdir -- "$1"
    command -p chmod a+rx -- "$1"  # Every user's search has to get in.
  fi
  cd -P -- "$1"
  [[ $PWD == "$1" ]] || stop "$1" "now leads to another folder"
}

expect_link_or_nothing() {
  [[ -L ./$1 || ! -e ./$1 ]] || stop "$PWD/$1" "isn't a symbolic link"
}

put_link() {
  expect_link_or_nothing "$1"
  if [[ ! -L ./$1 ]]; then
    command -p ln -sT -- "$2" "./$1"
  elif [[ $(command -p readlink -n -- "./$1" && echo .) != "$2." ]]; then
    command -p ln -sfT -- "$2" "./$1"
  fi
}

remove_link() {
  expect_link_or_nothing "$1"
  command -p rm -f -- "./$1"
}

expect_links() {
  local names=(*) name
  [[ ${#names[@]} == "$1" ]] || stop "$PWD" "holds something that wasn't planned, so run pin again"
  for name in *; do expect_executable "$PWD/$name"; done
}

# Each step is a name and its link's text, which is empty if the link is to go.
steps=()
plan_link() { steps+=("$1" "$2"); }
plan_removal() { steps+=("$1" ""); }

make_folder() {
  trap - EXIT
  local at count=0
  for ((at = 0; at < ${#steps[@]}; at += 2)); do
    [[ -z ${steps[at + 1]} ]] || expect_link_will_work "${steps[at + 1]}" "$1"
  done

  enter_folder "$1"
  for ((at = 0; at < ${#steps[@]}; at += 2)); do
    if [[ -z ${steps[at + 1]} ]]; then
      remove_link "${steps[at]}"
    else
      put_link "${steps[at]}" "${steps[at + 1]}"
      count=$((count + 1))
    fi
  done

  expect_links "$count"
}
}
