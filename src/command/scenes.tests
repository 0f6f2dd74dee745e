// What the tests of the whole command share. They run the real main on a simulated machine.
import server/scenarios { CommandResult, write_file }
import /src/main

// What parts.csv, placements.csv, variants.csv and panel.csv hold when a test begins.
pub data Files { parts: Text, placements: Text, variants: Text? = none, panel: Text? = none }

pub fn with_files(files: Files, scene: fn()) {
  with_no_files(() => {
    write_file("parts.csv", files.parts)
    write_file("placements.csv", files.placements)
    if files.variants is some(text) { write_file("variants.csv", text) }
    if files.panel is some(text) { write_file("panel.csv", text) }
    scene()
  })
}

pub fn with_no_files(scene: fn()) { scenarios.run(main.main, autostart: false, scene) }

// Each of these boards has files that agree. A test changes what it needs to, as in
// `Files { ..one_sided, panel: "…" }`.
pub const mixed_units = Files {
  parts: "part,quantity,positions\n10k,2,R1-R2\nDNP,1,C1\n",
  placements: placements_heading
    + "R1,10,5,mm,0,top\nR2,500,-100,mil,-90,top\nC1,1,0.5,in,45.5,bottom",
}

pub const resistors_only = Files {
  parts: "part,quantity,positions\n10k,2,R1-R2\n",
  placements: "position,x,y,units,rotation\nR1,1,1,mm,0\nR2,2,1,mm,0\n",
}

pub const one_sided = Files {
  parts: "part,quantity,positions\n10k,1,R1\n1u,1,C1\n",
  placements: "position,x,y,units,rotation\nR1,10,5,mm,0\nC1,20,5,mm,0\n",
}

pub const two_sided = Files {
  ..one_sided,
  placements: placements_heading + "R1,10,5,mm,0,top\nC1,20,8,mm,30,bottom\n",
}

pub const command = "parts.csv placements.csv --out out"
pub const by_side = " --size 160x100mm --flip left-right"

pub const placements_heading = "position,x,y,units,rotation,side\n"
pub const panel_heading = "board,x,y,units,rotation,side\n"
pub const list_heading = "board,position,check,part,x_mm,y_mm,rotation,side\n"
pub const report_heading = "\u{feff}variant,problem,position,file,line,detail\n"

pub fn refused(message: Str) -> CommandResult {
  CommandResult { exit_code: 2, stderr: "boardcheck: {message}\n" }
}
