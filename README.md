# Every Frame From the Wedding

An HTTP service that takes in a wedding's memory cards, follows each camera's frame counter to find
missing pictures, and says which cards are safe to erase.
