// The tests in command/ run the real main on a simulated machine. This is what they share.
import server/scenarios { CommandResult }

// Runs `scene` on a machine that has these as page.csv and mix.csv.
pub fn with_files(page: Str, mix: Str, scene: fn()) {
  scenarios.run(main, autostart: false, files: [("page.csv", page), ("mix.csv", mix)], scene)
}

pub fn refusal(message: Str) -> CommandResult {
  CommandResult { exit_code: 2, stderr: "slowload: {message}\n" }
}

// Returns the rows of a report's table of steps, and its list of what to ship.
pub fn advice_in(report: Str) -> Text {
  (_, some(rest)) = report.cut_text("median  change\n") else panic("there are steps")
  rest.cut_text("\n\nWhat the slowest tenth").0
}

const page_header = "file,kind,bytes,cost_ms,revealed_by,needed\n"
pub const long_header = "file,kind,bytes,cost_ms,revealed_by,needed,priority,early"

pub const mix_header =
  "name,share,min_kbps,max_kbps,min_rtt_ms,max_rtt_ms,min_slowdown,max_slowdown\n"

pub const small_page = page_header + "index,document,1000,5,,yes\napp.js,script,500,7,index,yes\n"
pub const small_mix = mix_header + "office,9,800,800,10,10,1,1\nphone,1,80,80,100,100,4,4\n"

// Nothing reveals its last file.
pub const orphan_page = small_page + "lost.js,script,1,1,,no\n"

pub const shop = """
  {long_header}
  index.html,document,10000,5,,yes,high,no
  site.css,style,17000,5,index.html,yes,normal,no
  app.js,script,42000,60,index.html,yes,normal,no
  list.json,data,7000,10,app.js,yes,normal,no
  hero.jpg,image,19000,5,list.json,yes,low,no
  ads.js,script,53000,50,index.html,no,normal,no

  """

pub const tiles = """
  {long_header}
  index.html,document,10000,5,,yes,high,no
  app.js,script,20000,40,index.html,yes,high,yes
  tile-1.jpg,image,6000,2,app.js,yes,normal,no
  tile-2.jpg,image,7000,2,app.js,yes,normal,no
  tile-3.jpg,image,8000,2,app.js,yes,normal,no
  """

pub const small_run = "page.csv --connections mix.csv --visitors 2"
pub const ten_visitors = "--connections mix.csv --visitors 10"
pub const twenty_visitors = "--connections mix.csv --visitors 20"

// The slowest tenth of `ten_visitors` is the phone.
pub const one_phone = mix_header + "office,9,20000,20000,20,20,1,1\nphone,1,800,800,200,200,4,4\n"

pub const slower_phone =
  mix_header + "office,9,20000,20000,20,20,1,1\nphone,1,400,400,200,200,4,4\n"

// Its visits are too long to simulate.
pub const moon = mix_header + "far,1,800,800,600000000,600000000,1,1\n"
