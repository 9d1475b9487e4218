const golden = embed "golden/"

// The page file of a store that this release made.
pub fn pages_from(release: Release) -> List<u8> {
  (_, pages) = golden.first_where(((name, _)) => name == "{release.name}-release.pages")
    else panic("golden/ has a store from each release")
  pages
}
