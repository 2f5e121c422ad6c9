//! Calls the library as a registry's service would.

use std::sync::{Barrier, RwLock};
use std::thread;
use std::time::{Duration, SystemTime, UNIX_EPOCH};

use stet_lookalike::stet::{Error, Micros};
use stet_lookalike::{canonical_name, Index, Listing, Policy, Problem, Recommendation};

const POLICY: Policy = Policy {
    max_distance: 1,
    popular_from: 1000,
    protection_period: Micros(60_000_000),
    fillers: Vec::new(),
};

fn second(number: u64) -> SystemTime {
    UNIX_EPOCH + Duration::from_secs(number)
}

fn registry() -> Index {
    let mut index = Index::new(&POLICY).unwrap();
    index.register("left-pad", "ann", 1000, second(0)).unwrap();
    index
}

fn advice(index: &Index, name: &str, applicant: &str, now: SystemTime) -> Recommendation {
    index.check(name, applicant, now).unwrap().recommendation
}

#[test]
fn case_and_separators_are_dropped() {
    assert_eq!(canonical_name("Serde_JSON").unwrap(), "serdejson");
}

#[test]
fn a_retired_name_is_protected_to_the_microsecond() {
    let mut index = registry();
    index.retire("left-pad", second(10)).unwrap();
    let last_moment = second(70) - Duration::from_micros(1);
    assert_eq!(
        advice(&index, "LeftPad", "eve", last_moment),
        Recommendation::Refuse
    );
    assert_eq!(
        advice(&index, "LeftPad", "eve", second(70)),
        Recommendation::Allow
    );
}

#[test]
fn popularity_exceptions_and_owners_each_change_the_advice() {
    let mut index = registry();
    let for_eve = |index: &Index| advice(index, "left-pads", "eve", second(0));
    assert_eq!(for_eve(&index), Recommendation::Refuse);
    index.set_popularity("left-pad", 999).unwrap();
    assert_eq!(for_eve(&index), Recommendation::Review);
    index.approve_exception("left-pads", "left-pad").unwrap();
    assert_eq!(for_eve(&index), Recommendation::Allow);
    assert!(index.withdraw_exception("left-pad", "left-pads").unwrap());
    assert_eq!(for_eve(&index), Recommendation::Review);
    index.transfer("left-pad", "eve").unwrap();
    assert_eq!(for_eve(&index), Recommendation::Allow);
}

#[test]
fn bad_calls_leave_the_index_as_it_was() {
    let mut index = registry();
    let taken = index.register("LeftPad", "eve", 0, second(0));
    assert!(matches!(taken, Err(Error::Failed(Problem::Taken(name))) if name == "left-pad"));
    let out_of_range = index.retire("left-pad", second(1 << 60));
    assert!(matches!(out_of_range, Err(Error::Call(_))));
    assert!(index.close_account("ann", second(1 << 60)).is_err());

    let listing = Listing {
        name: "left-pad".into(),
        owner: "ann".into(),
        popularity: 1000,
        retired_at: None,
    };
    assert_eq!(index.get("left-pad").unwrap(), Some(listing));
}

#[test]
fn a_negative_period_is_rejected() {
    assert!(Index::new(&Policy {
        protection_period: Micros(-1),
        ..POLICY
    })
    .is_err());
}

#[test]
fn a_filler_with_nothing_left_is_an_error_that_says_so() {
    let fillers = vec!["js".into(), "@/".into()];
    let Err(Error::Failed(problem)) = Index::new(&Policy { fillers, ..POLICY }) else {
        panic!("it has to fail");
    };
    assert_eq!(problem, Problem::BlankFiller("@/".into()));
    assert_eq!(
        problem.to_string(),
        "nothing is left of the filler \"@/\" to compare"
    );
}

#[test]
fn of_several_who_race_for_close_names_only_one_publishes() {
    const APPLICANTS: usize = 8;
    let index = RwLock::new(registry());
    let all_have_looked = Barrier::new(APPLICANTS);
    let publish = |number: usize| {
        let (name, applicant) = (format!("tokio{number}"), format!("user{number}"));
        let is_allowed =
            |index: &Index| advice(index, &name, &applicant, second(0)) == Recommendation::Allow;
        let looked_free = is_allowed(&index.read().unwrap());
        all_have_looked.wait();
        assert!(looked_free);

        // A check reserves nothing, so the one that counts shares a lock with the registration.
        let mut index = index.write().unwrap();
        if is_allowed(&index) {
            index.register(&name, &applicant, 0, second(0)).unwrap();
        }
    };
    thread::scope(|scope| {
        for number in 0..APPLICANTS {
            scope.spawn(move || publish(number));
        }
    });

    let report = index.read().unwrap().check("tokio", "eve", second(0));
    assert_eq!(report.unwrap().matches.len(), 1);
}

#[test]
fn of_several_who_close_one_account_at_once_only_one_retires_its_names() {
    const CLOSERS: u64 = 8;
    let mut index = registry();
    index.register("Zod", "ann", 0, second(0)).unwrap();
    let index = RwLock::new(index);
    let all_are_ready = Barrier::new(CLOSERS as usize);
    let close = |at| {
        all_are_ready.wait();
        (at, index.write().unwrap().close_account("ann", at).unwrap())
    };
    let mut closings = thread::scope(|scope| {
        let closers: Vec<_> = (0..CLOSERS)
            .map(|number| scope.spawn(move || close(second(number))))
            .collect();
        Vec::from_iter(closers.into_iter().map(|closer| closer.join().unwrap()))
    });

    closings.retain(|(_, names)| !names.is_empty());
    let [(at, names)] = &closings[..] else {
        panic!("one has to retire them all: {closings:?}");
    };
    assert_eq!(names, &["Zod", "left-pad"]);
    for name in names {
        let listing = index.read().unwrap().get(name).unwrap().unwrap();
        assert_eq!(listing.retired_at, Some(*at));
    }
}
