import ./network { Network }
import ./notation

pub table Example | title: Str             | towns: Str        | links: Str {
  island          | "One island"           | island_towns      | island_links
  archipelago     | "Separate islands"     | archipelago_towns | archipelago_links
  ties            | "Every price the same" | ties_towns        | ties_links
  small           | "Five towns"           | small_towns       | small_links
}

// Borůvka's method needs three rounds here.
const island_towns = "A130x210_B290x115_C280x305_D140x420_E350x485_F470x205"
  + "_G510x390_H640x110_I690x285_J680x485_K860x170_L865x400"

const island_links = "AB12_AC9_AD21_BC14_BF23_CD18_CE25_CF27_DE7_EG30_FG11"
  + "_FH16_FI19_GI24_GJ28_HI20_HK26_IJ29_IK22_JL8_KL15"

const archipelago_towns = "A110x140_B300x110_C200x280_D390x260_E120x440_F640x120"
  + "_G860x130_H700x270_I885x310_J470x490_K640x470_L870x495"

const archipelago_links = "AB9_AC5_BC7_BD12_CD6_CE14_AE16_FG8_FH3_GH10_GI4_HI11_JK13"

const ties_towns = "A350x110_B650x110_C200x300_D500x300_E800x300_F350x490_G650x490"
const ties_links = "AB5_AC5_AD5_BD5_BE5_CD5_CF5_DE5_DF5_DG5_EG5_FG5"

const small_towns = "A170x170_B230x450_C480x280_D790x140_E820x440"
const small_links = "AB4_AC5_BC1_CD7_CE9_DE2"

pub fn Example.network(self) -> Network {
  notation.parse("v1_{@towns}_{@links}") else panic("{@title} is miswritten")
}

expect Example.all.map(example => example.network().towns().size) == [12, 12, 7, 5]
