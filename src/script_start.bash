#!/bin/bash
! { export LC_ALL=C; }  # Names are bytes. With the !, a copy that ends here fails.
{
# Makes the folder of links that `whichtool pin` planned. It may be run more than once.
# bash reads as far as the last } before it runs any of this, so a cut copy does nothing.
set -eu
shopt -s dotglob nullglob

# Programs are started by `command -p`, since PATH may lead to a pinned ln or rm.

stop() {
  printf 'whichtool: %q %s\n' "$1" "$2" >&2
  exit 1
}

expect_executable() {
  [[ -f $1 && -x $1 ]] || stop "$1" "doesn't lead to an executable file"
}

# Stops unless a link named $1, with the text $2, will work once $folder is made. A path that
# works now may not then, so it's followed a name at a time.
expect_link_will_work() {
  expect_executable "$2"
  local here= rest=$2/ name text links_followed=1
  while [[ $rest ]]; do
    name=${rest%%/*} rest=${rest#*/}
    if [[ ! -L $here/$name ]]; then
      here+=/$name
      continue
    fi

    [[ ! $here/ -ef $folder ]] || stop "$2" "now leads through a link in the folder"
    ((++links_followed <= 40)) || stop "$2" "now leads through too many links"
    text=$(command -p readlink -n -- "$here/$name" && echo .)
    [[ $text != /* ]] || here=
    rest=${text%.}/$rest
  done
}

enter_folder() {
  if [[ ! -d $1 ]]; then
    command -p mkdir -- "$1"
    command -p chmod a+rx -- "$1"  # Every user's search has to get in.
  fi
  cd -P -- "$1"
  [[ $PWD == "$1" ]] || stop "$1" "now leads to another folder"
}

expect_link_or_nothing() {
  [[ -L ./$1 || ! -e ./$1 ]] || stop "$PWD/$1" "isn't a symbolic link"
}

put_link() {
  expect_link_or_nothing "$1"
  if [[ ! -L ./$1 ]]; then
    command -p ln -sT -- "$2" "./$1"
  elif [[ $(command -p readlink -n -- "./$1" && echo .) != "$2." ]]; then
    command -p ln -sfT -- "$2" "./$1"
  fi
}

remove_link() {
  expect_link_or_nothing "$1"
  command -p rm -f -- "./$1"
}

expect_links() {
  local names=(*) name
  [[ ${#names[@]} == "$1" ]] || stop "$PWD" "holds something that wasn't planned, so run pin again"
  for name in *; do expect_executable "$PWD/$name"; done
}

# Calls $1 for each `link NAME PATH` that follows, and $2 for each `remove NAME`.
for_each_step() {
  local on_link=$1 on_remove=$2
  shift 2
  while (($#)); do
    if [[ $1 == link ]]; then
      "$on_link" "$2" "$3"
      shift 3
    else
      "$on_remove" "$2"
      shift 2
    fi
  done
}

# Takes the folder, the number of links that it's to hold, and the steps.
make_folder() {
  local folder=$1 count=$2
  shift 2
  for_each_step expect_link_will_work : "$@"
  enter_folder "$folder"
  for_each_step put_link remove_link "$@"
  expect_links "$count"
}
