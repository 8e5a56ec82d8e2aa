// A yes or no in a query string. A Bool would also take what a form may send, such as "1".
pub type Flag = Text where it == "true" or it == "false", "must be true or false"
