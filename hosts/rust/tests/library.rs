//! Calls the library as a registry's service would.

use stet_lookalike::canonical_name;

#[test]
fn case_and_separators_are_dropped() {
    assert_eq!(canonical_name("Serde_JSON").unwrap(), "serdejson");
}
