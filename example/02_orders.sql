CREATE TABLE orders (id int PRIMARY KEY, buyer int REFERENCES users (id));
GRANT SELECT ON orders TO reports;
