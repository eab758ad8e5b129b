7Χ3ΎΓ©p¨λªª z<l1ΈηvΏίχÿ=})0Κ²©