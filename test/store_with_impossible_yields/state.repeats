Χ»%“εr®ΩπΣβ›4MÒ66\σβ60‘§Θ"f¬η:kτ¤5