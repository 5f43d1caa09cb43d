// What the call screen shows, for the page's tests. steps.tests has what's done to it.
import test_tabs { BrowserTab, css }

// The heading of the step that the call is at, and why its question is asked.
pub fn heading(tab: BrowserTab) -> List<Text> { tab.texts(css("#step")) }
pub fn reason(tab: BrowserTab) -> List<Text> { tab.texts(css(".why")) }

pub fn notes(tab: BrowserTab) -> List<Text> { tab.texts(css(".notes strong")) }

// The places that are left to look in.
pub fn places(tab: BrowserTab) -> List<Text> { tab.texts(css(".folders strong")) }

// The badge of each rule and entry on the message's path.
pub fn rule_badges(tab: BrowserTab) -> List<Text> { tab.texts(css(".path-rule .badge")) }

// The name of the responsible setting, if there is one.
pub fn blamed(tab: BrowserTab) -> List<Text> { tab.texts(css(".culprit strong")) }

pub fn caveats(tab: BrowserTab) -> List<Text> { tab.texts(css(".caveat")) }
pub fn endings(tab: BrowserTab) -> List<Text> { tab.texts(css(".endings li")) }
pub fn about_endings(tab: BrowserTab) -> List<Text> { tab.texts(css(".endings p")) }
pub fn loop_titles(tab: BrowserTab) -> List<Text> { tab.texts(css(".loop strong")) }
pub fn loop_members(tab: BrowserTab) -> List<Text> { tab.texts(css(".loop li")) }

// The title of each fix, and whether it would work.
pub fn fixes(tab: BrowserTab) -> List<Text> { tab.texts(css(".fix label strong")) }
pub fn fix_badges(tab: BrowserTab) -> List<Text> { tab.texts(css(".fixes .badge")) }

// The samples that the chosen fix would move, and the places that they'd lose and gain.
pub fn moved(tab: BrowserTab) -> List<Text> { tab.texts(css(".moves strong")) }
pub fn lost(tab: BrowserTab) -> List<Text> { tab.texts(css(".moves del")) }
pub fn gained(tab: BrowserTab) -> List<Text> { tab.texts(css(".moves ins")) }

// The chosen fix's warnings of loops.
pub fn warnings(tab: BrowserTab) -> List<Text> { tab.texts(css(".preview .alert")) }
