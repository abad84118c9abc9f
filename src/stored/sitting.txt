ca903b2064547e423fe3f968e89b35981cc7ce568c2afb34d2f88a7e922d160e  5x7.ppm
69ae53d83e6961d6dd315ed5ebf949338cc5c1edc15c1ab1eac039ec0d568237  Zoë.ppm
3c8220f46768f80e1faf3bb2c394eb38307289eb646dc1ea7a0c57c72b497f36  master.ppm
f441018f4bf77fefffc99fb628140e96f69eea6e61afd9a20371ea7c7f28d826  second pass.ppm
