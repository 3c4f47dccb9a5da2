+Þw)‡Mî¶‘Á‹y.Å–bUI€ïgÖ%zg¸˜Â