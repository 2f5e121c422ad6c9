//! Runs the built caller.

use std::ffi::OsStr;
use std::net::Shutdown;
use std::os::fd::OwnedFd;
use std::os::unix::{ffi::OsStrExt, net::UnixStream};
use std::process::Command;

fn command(args: &str) -> Command {
    let mut command = Command::new(env!("CARGO_BIN_EXE_check-names"));
    command.args(args.split(' '));
    command
}

fn run(args: &str) -> (i32, String, String) {
    outcome_of(&mut command(args))
}

/// Returns the exit code, the output and the errors.
fn outcome_of(command: &mut Command) -> (i32, String, String) {
    let output = command.output().unwrap();
    let text = |bytes| String::from_utf8(bytes).unwrap();
    (
        output.status.code().unwrap(),
        text(output.stdout),
        text(output.stderr),
    )
}

#[test]
fn each_name_gets_its_recommendation_and_differences() {
    let names = "SerdeJSON json-serde reqeust r\u{435}act preact left-pad fast_yaml_parser";
    let expected = r#"SerdeJSON: refuse
  serde_json (taken)
    the same name
json-serde: refuse
  serde_json (popular)
    the same words: "json" "serde"
reqeust: review
  requests (close)
    at 3, "u" and "e" are swapped
    at 7, "s" is dropped
r\u{435}act: refuse
  react (popular)
    at 1, "\u{435}" looks like "e"
    at 1, "\u{435}" replaces "e"
preact: allow
  react (approved)
    at 0, "p" is added
left-pad: allow
fast_yaml_parser: allow
  fast-yaml-parser (yours)
    the same name
"#;
    let outcome = run(&format!("registry.txt dan {names}"));
    assert_eq!(outcome, (0, expected.into(), "".into()));
}

#[test]
fn a_disguised_name_gets_its_change_and_each_disguised_character() {
    let expected = r#"js0n-\u{200b}serde: review
  serde_json (close)
    the same words: "json" "serde"
    disguised: at 2 in the new name, "0" looks like "o"
    disguised: at 4 in the new name, "\u{200b}" is overlooked
t0iko: review
  to\u{ad}kio (close)
    at 3, "k" and "i" are swapped
    disguised: at 2 in the registered name, "\u{ad}" is overlooked
    disguised: at 1 in the new name, "0" looks like "o"
"#;
    let registry = concat!(env!("CARGO_TARGET_TMPDIR"), "/disguised.txt");
    std::fs::write(
        registry,
        "name serde_json ann 900000\nname to\u{ad}kio bob 0\n",
    )
    .unwrap();
    let mut check = Command::new(env!("CARGO_BIN_EXE_check-names"));
    check.args([registry, "eve", "js0n-\u{200b}serde", "t0iko"]);
    assert_eq!(outcome_of(&mut check), (0, expected.into(), "".into()));
}

#[test]
fn a_padded_name_gets_its_stem_slip_fillers_and_disguised_characters() {
    let expected = r#"node-js-requests: review
  requests (close)
    the same stem: "requests"
    before it in the new name: "node" "js"
5qlte-js: review
  n0de-sqlite-api (close)
    the same stem: "sqlite"
    at 7, "i" is dropped
    before it in the registered name: "node"
    after it in the registered name: "api"
    disguised: at 1 in the registered name, "0" looks like "o"
    after it in the new name: "js"
    disguised: at 0 in the new name, "5" looks like "s"
requests-oauthlib: allow
"#;
    let registry = concat!(env!("CARGO_TARGET_TMPDIR"), "/padded.txt");
    std::fs::write(
        registry,
        "name requests ann 900000\nname n0de-sqlite-api bob 10000\n",
    )
    .unwrap();
    let mut check = Command::new(env!("CARGO_BIN_EXE_check-names"));
    check.args([registry, "eve", "node-js-requests", "5qlte-js"]);
    check.arg("requests-oauthlib");
    assert_eq!(outcome_of(&mut check), (0, expected.into(), "".into()));
}

/// Checks Ann's name and Bob's, in a registry whose third line closes Ann's account.
fn run_with_closing(seconds: &str) -> (i32, String, String) {
    let (folder, registry) = (env!("CARGO_TARGET_TMPDIR"), format!("closed-{seconds}.txt"));
    let lines = format!("name left-pad ann 50000\nname lodash bob 50000\nclosed ann {seconds}\n");
    std::fs::write(format!("{folder}/{registry}"), lines).unwrap();
    outcome_of(command(&format!("{registry} eve leftpad lodash")).current_dir(folder))
}

#[test]
fn a_closed_line_retires_the_owners_names_as_of_its_time() {
    let lodash = "lodash: refuse\n  lodash (taken)\n    the same name\n";
    let long_ago = format!("leftpad: allow\n{lodash}");
    assert_eq!(run_with_closing("0"), (0, long_ago, "".into()));

    let far_ahead = format!("leftpad: refuse\n  left-pad (taken)\n    the same name\n{lodash}");
    assert_eq!(run_with_closing("99999999999"), (0, far_ahead, "".into()));
}

#[test]
fn a_closed_line_with_a_bad_time_is_reported_with_its_number() {
    for (seconds, problem) in [
        ("soon", "invalid digit found in string"),
        ("18446744073709551615", "that time is out of range"),
    ] {
        let expected = format!("closed-{seconds}.txt:3: {problem}\n");
        assert_eq!(run_with_closing(seconds), (1, "".into(), expected));
    }
}

#[test]
fn an_unacceptable_name_is_an_error_that_says_why_whether_checked_or_loaded() {
    let too_long = "a".repeat(257);
    for (name, problem) in [
        ("-", "a name needs more than separators"),
        (
            &too_long,
            "a name's canonical form can't have more than 256 characters",
        ),
        ("\u{202e}stseuqer", "a name can't have a direction control"),
        (
            "\u{1112}\u{200b}\u{1161}",
            "a name can't have a letter that's split by invisible characters or accents",
        ),
    ] {
        let checked = run(&format!("registry.txt eve left-pad {name} react"));
        let expected = (1, "left-pad: allow\n".into(), format!("{problem}\n"));
        assert_eq!(checked, expected);

        let loaded = run_with_file("bad.txt", &format!("name {name} ann 0\n"));
        assert_eq!(loaded, (1, "".into(), format!("bad.txt:1: {problem}\n")));
    }
}

#[test]
fn a_bad_line_is_reported_with_its_number() {
    let expected = "Cargo.toml:1: expected a name, a retirement, a closing or an exception\n";
    assert_eq!(run("Cargo.toml eve tokio"), (1, "".into(), expected.into()));
}

/// Checks `react` for Eve, in a registry file that has this name and these contents.
fn run_with_file(file: &str, contents: &str) -> (i32, String, String) {
    let folder = env!("CARGO_TARGET_TMPDIR");
    std::fs::write(format!("{folder}/{file}"), contents).unwrap();
    outcome_of(command(&format!("{file} eve react")).current_dir(folder))
}

#[test]
fn a_line_that_the_index_rejects_is_reported_with_its_number() {
    for (lines, error) in [
        ("retired tokio 0", "r.txt:2: tokio isn't registered"),
        (
            "name LeftPad eve 0",
            "r.txt:2: left-pad belongs to someone else",
        ),
        (
            "exception left-pad LeftPad",
            "r.txt:2: an exception needs two different names",
        ),
        (
            "retired left-pad 0\nretired leftpad 5",
            "r.txt:3: left-pad is already retired",
        ),
    ] {
        let outcome = run_with_file("r.txt", &format!("name left-pad ann 50000\n{lines}\n"));
        assert_eq!(outcome, (1, "".into(), format!("{error}\n")));
    }
}

#[test]
fn lines_that_end_in_cr_alone_are_read_as_one() {
    let outcome = run_with_file("cr.txt", "# A comment.\rname react ann 50000\r");
    assert_eq!(outcome, (0, "react: allow\n".into(), "".into()));
}

#[test]
fn too_few_arguments_get_the_usage() {
    let expected = "usage: check-names REGISTRY_FILE APPLICANT NAME...\n";
    assert_eq!(run("registry.txt"), (2, "".into(), expected.into()));
}

#[test]
fn a_name_that_is_not_utf8_is_an_error() {
    let outcome = outcome_of(command("registry.txt eve").arg(OsStr::from_bytes(b"a\xff")));
    assert_eq!(outcome, (2, "".into(), "\"a\\xFF\" isn't UTF-8\n".into()));
}

#[test]
fn output_that_cannot_be_written_is_an_error() {
    let (closed, _peer) = UnixStream::pair().unwrap();
    closed.shutdown(Shutdown::Write).unwrap();
    let (code, _, errors) =
        outcome_of(command("registry.txt eve react").stdout(OwnedFd::from(closed)));
    assert_eq!((code, &errors[..]), (1, "Broken pipe (os error 32)\n"));
}
