// Each day of the week has a season of its own.
import ../rules/shift { Shift }
import ../rules/week { Day }
import ../rules/weekend { brief_for }

// A clump of leaves is shaded in three colors.
pub data Foliage { dark: Text, middle: Text, light: Text }

pub data Palette {
  grass: Text,
  verge: Text,
  crops: List<Text>,
  flowers: List<Text>,
  hedge: Foliage,
  trees: List<Foliage>,
}

const oak = Foliage { dark: "#35703f", middle: "#478a48", light: "#68a857" }
const lime = Foliage { dark: "#4f8a3c", middle: "#6aa746", light: "#93c55d" }
const hawthorn = Foliage { dark: "#2f6239", middle: "#3f7b42", light: "#58964d" }
const cherry = Foliage { dark: "#d98ba6", middle: "#f0adc2", light: "#fcd5df" }
const apple = Foliage { dark: "#cbd5b4", middle: "#eef0dc", light: "#fffdf6" }
const olive = Foliage { dark: "#52642f", middle: "#6b7f38", light: "#8b9c48" }
const maple = Foliage { dark: "#a5452b", middle: "#c95f31", light: "#e4853f" }
const birch = Foliage { dark: "#b98428", middle: "#dba633", light: "#f0c756" }
const pine = Foliage { dark: "#2c5148", middle: "#3b6758", light: "#517f69" }

// A weekend lane borrows the season of one of the days.
pub fn season_of(shift: Shift) -> Day {
  match shift {
    :weekday(day) => day
    :weekend(number) if brief_for(number).troubles.has(:fog) => :thursday
    :weekend(number) => Day.all[number % Day.all.size]
  }
}

pub fn palette_for(day: Day) -> Palette {
  match day {
    :monday => Palette {
      grass: "#9bc862",
      verge: "#aed374",
      crops: ["#ecd75c", "#84ba5a", "#bcd671"],
      flowers: ["#ffe14d", "#fff9e0"],
      hedge: hawthorn,
      trees: [oak, lime],
    }
    :tuesday => Palette {
      grass: "#bcc268",
      verge: "#cdcb78",
      crops: ["#ecc765", "#e2b150", "#f0d88a"],
      flowers: ["#e0482f", "#fff3d0"],
      hedge: olive,
      trees: [olive, oak],
    }
    :wednesday => Palette {
      grass: "#a9b462",
      verge: "#bdbe70",
      crops: ["#a87c55", "#d5a85c", "#bf9460"],
      flowers: ["#e4853f", "#f0c756"],
      hedge: olive,
      trees: [maple, birch, olive],
    }
    :thursday => Palette {
      grass: "#7fa583",
      verge: "#93b48f",
      crops: ["#6f977a", "#9cad88", "#8a8672"],
      flowers: ["#a995d6", "#eef3f0"],
      hedge: pine,
      trees: [pine, hawthorn],
    }
    :friday => Palette {
      grass: "#92cb78",
      verge: "#a9d888",
      crops: ["#b7a0dc", "#7dbd6e", "#c6df88"],
      flowers: ["#ffc2d8", "#ffffff"],
      hedge: hawthorn,
      trees: [cherry, apple, cherry, lime],
    }
  }
}
