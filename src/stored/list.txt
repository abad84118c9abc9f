proof.rpd portrait.ppm 5e3b6f2e91896f305dd18205673959757074eb3a20f102ed261483afd4119986
sepia.rpd portrait.ppm 24f36fda8d46270a260139e9a5127da32336e0ff1772dd6a43575f072ce384e6
backdrop.rpd portrait.ppm 675424560c9b6428ca30247583c2632661f8da6e1fbdf97476b68523c8111d72
larger.rpd portrait.ppm 6a54cc24ccbe02b09ac653f4db7a6724b7ce0fd6140c8b6a72a40d482b7ca2ca
patchwork.rpd noise.ppm f0cb9431ccf95650cf913b1a6ad3d7b934cab66c6b5bb42524394c0b749d5148
extreme.rpd noise.ppm d4238af4c9c900cb697697d399a4281025dc066969d864cdd0cf71f76de7979a
