ğ…Fc…[0E–%V±,KÁÈ>CZVKÿG‰RØõ6g
4ÖW