v2.51b37ebc.ghYsl_CCc8TY88BGL1g1RGVhciBOYW4g4oCUIOKAnGJlc3QgY29va-KAnSBpbiB0b3duOyAxMDAlIHRydWXigKYgeHiiBNhdGYfD3l_hAKECARcPXYP0YXBnXYiCi634shhkGWgBWG0AAAAAAAAAAAAAAAAAAAAAAAAAAAAAAAAAAAAAAAAAAAAAAAAAAAAAAAAAAAAAAAAAAAAAAAAAAAAAAAAAAAAAAAAAAAAAAAAAAAAAAAAAAAAAAAAAAAAAAAAAAAAAAAAAAAAAAAAAAAAAAAAAAMACocAYkqED5USpoXPEwj32WBrigJhOYW7igJkgIjEvMiIg4oCTIDUwJeKApoKLrfiyGeABGGTA2eLARi8BYMAPwmA
