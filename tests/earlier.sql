CREATE TABLE "totals" (
  "customer" TEXT COLLATE BINARY,
  "t0" REAL,
  "t1" INTEGER,
  "_rows" INTEGER
);
-- next
CREATE UNIQUE INDEX "totals__groups" ON "totals" ("customer");
-- next
CREATE INDEX "totals__by_few"
ON "orders" ("customer" COLLATE BINARY, +coalesce(CASE WHEN +"items" IN (1, 2, 3) THEN "weight" END, "items" + NULL) COLLATE BINARY)
WHERE +coalesce(CASE WHEN +"items" IN (1, 2, 3) THEN "weight" END, "items" + NULL) COLLATE BINARY IS NOT NULL AND +"status" COLLATE BINARY IN ('paid', 'sent', 'held');
-- next
CREATE TABLE "totals__tally_tag" (
  key_0 TEXT COLLATE BINARY,
  value,
  row_count INTEGER
);
-- next
CREATE UNIQUE INDEX "totals__values_tag" ON "totals__tally_tag" (key_0, value);
-- next
CREATE TRIGGER "totals__insert"
AFTER INSERT ON "orders"
BEGIN
  UPDATE "totals__tally_tag" SET row_count = row_count + 1
  WHERE rowid = (SELECT rowid FROM "totals__tally_tag" INDEXED BY "totals__values_tag"
      WHERE +NEW."status" COLLATE BINARY IN ('paid', 'sent', 'held') AND key_0 IS NEW."customer" AND value = +NEW."tag" COLLATE BINARY);

  INSERT INTO "totals__tally_tag" SELECT
    NEW."customer",
    +NEW."tag" COLLATE BINARY,
    0 + 1
  WHERE changes() = 0 AND +NEW."status" COLLATE BINARY IN ('paid', 'sent', 'held') AND +NEW."tag" COLLATE BINARY IS NOT NULL;

  DELETE FROM "totals__tally_tag"
  WHERE row_count = 0 AND rowid = (SELECT rowid FROM "totals__tally_tag" INDEXED BY "totals__values_tag"
      WHERE +NEW."status" COLLATE BINARY IN ('paid', 'sent', 'held') AND key_0 IS NEW."customer" AND value = +NEW."tag" COLLATE BINARY);

  UPDATE "totals" SET
    "t0" = CASE WHEN "t0" IS NULL OR coalesce(CASE WHEN +NEW."items" IN (1, 2, 3) THEN NEW."weight" END, NEW."items" + NULL) COLLATE BINARY IS NOT NULL THEN (
      SELECT sum(value) FROM (SELECT +coalesce(CASE WHEN +member."items" IN (1, 2, 3) THEN member."weight" END, member."items" + NULL) COLLATE BINARY AS value FROM "orders" AS member
      INDEXED BY "totals__by_few"
      WHERE member."customer" COLLATE BINARY IS NEW."customer" AND +coalesce(CASE WHEN +member."items" IN (1, 2, 3) THEN member."weight" END, member."items" + NULL) COLLATE BINARY IS NOT NULL AND +member."status" COLLATE BINARY IN ('paid', 'sent', 'held')
      ORDER BY +coalesce(CASE WHEN +member."items" IN (1, 2, 3) THEN member."weight" END, member."items" + NULL) COLLATE BINARY ASC)
    ) ELSE "t0" END,
    "t1" = "t1" + (ifnull((SELECT row_count FROM "totals__tally_tag" INDEXED BY "totals__values_tag"
      WHERE +NEW."status" COLLATE BINARY IN ('paid', 'sent', 'held') AND key_0 IS NEW."customer" AND value = +NEW."tag" COLLATE BINARY), 0) = 1 AND NEW."tag" IS NOT NULL),
    "_rows" = "_rows" + 1
  WHERE +NEW."status" COLLATE BINARY IN ('paid', 'sent', 'held') AND rowid = (SELECT rowid FROM "totals" INDEXED BY "totals__groups"
    WHERE "customer" IS NEW."customer");

  INSERT INTO "totals" ("customer", "t0", "t1", "_rows") SELECT
    NEW."customer",
    (SELECT sum(value) FROM (SELECT +coalesce(CASE WHEN +member."items" IN (1, 2, 3) THEN member."weight" END, member."items" + NULL) COLLATE BINARY AS value FROM "orders" AS member
      INDEXED BY "totals__by_few"
      WHERE member."customer" COLLATE BINARY IS NEW."customer" AND +coalesce(CASE WHEN +member."items" IN (1, 2, 3) THEN member."weight" END, member."items" + NULL) COLLATE BINARY IS NOT NULL AND +member."status" COLLATE BINARY IN ('paid', 'sent', 'held')
      ORDER BY +coalesce(CASE WHEN +member."items" IN (1, 2, 3) THEN member."weight" END, member."items" + NULL) COLLATE BINARY ASC)),
    0 + (ifnull((SELECT row_count FROM "totals__tally_tag" INDEXED BY "totals__values_tag"
      WHERE +NEW."status" COLLATE BINARY IN ('paid', 'sent', 'held') AND key_0 IS NEW."customer" AND value = +NEW."tag" COLLATE BINARY), 0) = 1 AND NEW."tag" IS NOT NULL),
    0 + 1
  WHERE +NEW."status" COLLATE BINARY IN ('paid', 'sent', 'held') AND changes() = 0;

  DELETE FROM "totals"
  WHERE +NEW."status" COLLATE BINARY IN ('paid', 'sent', 'held') AND +"t1" = 0 AND +"_rows" = 0 AND rowid = (SELECT rowid FROM "totals" INDEXED BY "totals__groups"
    WHERE "customer" IS NEW."customer");
END;
-- next
CREATE TRIGGER "totals__delete"
AFTER DELETE ON "orders"
BEGIN
  UPDATE "totals__tally_tag" SET row_count = row_count - 1
  WHERE rowid = (SELECT rowid FROM "totals__tally_tag" INDEXED BY "totals__values_tag"
      WHERE +OLD."status" COLLATE BINARY IN ('paid', 'sent', 'held') AND key_0 IS OLD."customer" AND value = +OLD."tag" COLLATE BINARY);

  INSERT INTO "totals__tally_tag" SELECT
    OLD."customer",
    +OLD."tag" COLLATE BINARY,
    0 - 1
  WHERE changes() = 0 AND +OLD."status" COLLATE BINARY IN ('paid', 'sent', 'held') AND +OLD."tag" COLLATE BINARY IS NOT NULL;

  DELETE FROM "totals__tally_tag"
  WHERE row_count = 0 AND rowid = (SELECT rowid FROM "totals__tally_tag" INDEXED BY "totals__values_tag"
      WHERE +OLD."status" COLLATE BINARY IN ('paid', 'sent', 'held') AND key_0 IS OLD."customer" AND value = +OLD."tag" COLLATE BINARY);

  UPDATE "totals" SET
    "t0" = CASE WHEN "t0" IS NULL OR coalesce(CASE WHEN +OLD."items" IN (1, 2, 3) THEN OLD."weight" END, OLD."items" + NULL) COLLATE BINARY IS NOT NULL THEN (
      SELECT sum(value) FROM (SELECT +coalesce(CASE WHEN +member."items" IN (1, 2, 3) THEN member."weight" END, member."items" + NULL) COLLATE BINARY AS value FROM "orders" AS member
      INDEXED BY "totals__by_few"
      WHERE member."customer" COLLATE BINARY IS OLD."customer" AND +coalesce(CASE WHEN +member."items" IN (1, 2, 3) THEN member."weight" END, member."items" + NULL) COLLATE BINARY IS NOT NULL AND +member."status" COLLATE BINARY IN ('paid', 'sent', 'held')
      ORDER BY +coalesce(CASE WHEN +member."items" IN (1, 2, 3) THEN member."weight" END, member."items" + NULL) COLLATE BINARY ASC)
    ) ELSE "t0" END,
    "t1" = "t1" - (ifnull((SELECT row_count FROM "totals__tally_tag" INDEXED BY "totals__values_tag"
      WHERE +OLD."status" COLLATE BINARY IN ('paid', 'sent', 'held') AND key_0 IS OLD."customer" AND value = +OLD."tag" COLLATE BINARY), 0) = 0 AND OLD."tag" IS NOT NULL),
    "_rows" = "_rows" - 1
  WHERE +OLD."status" COLLATE BINARY IN ('paid', 'sent', 'held') AND rowid = (SELECT rowid FROM "totals" INDEXED BY "totals__groups"
    WHERE "customer" IS OLD."customer");

  INSERT INTO "totals" ("customer", "t0", "t1", "_rows") SELECT
    OLD."customer",
    (SELECT sum(value) FROM (SELECT +coalesce(CASE WHEN +member."items" IN (1, 2, 3) THEN member."weight" END, member."items" + NULL) COLLATE BINARY AS value FROM "orders" AS member
      INDEXED BY "totals__by_few"
      WHERE member."customer" COLLATE BINARY IS OLD."customer" AND +coalesce(CASE WHEN +member."items" IN (1, 2, 3) THEN member."weight" END, member."items" + NULL) COLLATE BINARY IS NOT NULL AND +member."status" COLLATE BINARY IN ('paid', 'sent', 'held')
      ORDER BY +coalesce(CASE WHEN +member."items" IN (1, 2, 3) THEN member."weight" END, member."items" + NULL) COLLATE BINARY ASC)),
    0 - (ifnull((SELECT row_count FROM "totals__tally_tag" INDEXED BY "totals__values_tag"
      WHERE +OLD."status" COLLATE BINARY IN ('paid', 'sent', 'held') AND key_0 IS OLD."customer" AND value = +OLD."tag" COLLATE BINARY), 0) = 0 AND OLD."tag" IS NOT NULL),
    0 - 1
  WHERE +OLD."status" COLLATE BINARY IN ('paid', 'sent', 'held') AND changes() = 0;

  DELETE FROM "totals"
  WHERE +OLD."status" COLLATE BINARY IN ('paid', 'sent', 'held') AND +"t1" = 0 AND +"_rows" = 0 AND rowid = (SELECT rowid FROM "totals" INDEXED BY "totals__groups"
    WHERE "customer" IS OLD."customer");
END;
-- next
CREATE TRIGGER "totals__update"
AFTER UPDATE OF "customer", "items", "weight", "tag", "status" ON "orders"
WHEN (OLD."customer" COLLATE BINARY, coalesce(CASE WHEN +OLD."items" IN (1, 2, 3) THEN OLD."weight" END, OLD."items" + NULL) COLLATE BINARY COLLATE BINARY, OLD."tag" COLLATE BINARY, OLD."status" COLLATE BINARY)
  IS NOT (NEW."customer" COLLATE BINARY, coalesce(CASE WHEN +NEW."items" IN (1, 2, 3) THEN NEW."weight" END, NEW."items" + NULL) COLLATE BINARY COLLATE BINARY, NEW."tag" COLLATE BINARY, NEW."status" COLLATE BINARY)
BEGIN
  UPDATE "totals__tally_tag" SET row_count = row_count - 1
  WHERE rowid = (SELECT rowid FROM "totals__tally_tag" INDEXED BY "totals__values_tag"
      WHERE +OLD."status" COLLATE BINARY IN ('paid', 'sent', 'held') AND key_0 IS OLD."customer" AND value = +OLD."tag" COLLATE BINARY);

  INSERT INTO "totals__tally_tag" SELECT
    OLD."customer",
    +OLD."tag" COLLATE BINARY,
    0 - 1
  WHERE changes() = 0 AND +OLD."status" COLLATE BINARY IN ('paid', 'sent', 'held') AND +OLD."tag" COLLATE BINARY IS NOT NULL;

  DELETE FROM "totals__tally_tag"
  WHERE row_count = 0 AND rowid = (SELECT rowid FROM "totals__tally_tag" INDEXED BY "totals__values_tag"
      WHERE +OLD."status" COLLATE BINARY IN ('paid', 'sent', 'held') AND key_0 IS OLD."customer" AND value = +OLD."tag" COLLATE BINARY);

  UPDATE "totals" SET
    "t0" = CASE WHEN "t0" IS NULL OR coalesce(CASE WHEN +OLD."items" IN (1, 2, 3) THEN OLD."weight" END, OLD."items" + NULL) COLLATE BINARY IS NOT NULL THEN (
      SELECT sum(value) FROM (SELECT +coalesce(CASE WHEN +member."items" IN (1, 2, 3) THEN member."weight" END, member."items" + NULL) COLLATE BINARY AS value FROM "orders" AS member
      INDEXED BY "totals__by_few"
      WHERE member."customer" COLLATE BINARY IS OLD."customer" AND +coalesce(CASE WHEN +member."items" IN (1, 2, 3) THEN member."weight" END, member."items" + NULL) COLLATE BINARY IS NOT NULL AND +member."status" COLLATE BINARY IN ('paid', 'sent', 'held')
      ORDER BY +coalesce(CASE WHEN +member."items" IN (1, 2, 3) THEN member."weight" END, member."items" + NULL) COLLATE BINARY ASC)
    ) ELSE "t0" END,
    "t1" = "t1" - (ifnull((SELECT row_count FROM "totals__tally_tag" INDEXED BY "totals__values_tag"
      WHERE +OLD."status" COLLATE BINARY IN ('paid', 'sent', 'held') AND key_0 IS OLD."customer" AND value = +OLD."tag" COLLATE BINARY), 0) = 0 AND OLD."tag" IS NOT NULL),
    "_rows" = "_rows" - 1
  WHERE +OLD."status" COLLATE BINARY IN ('paid', 'sent', 'held') AND rowid = (SELECT rowid FROM "totals" INDEXED BY "totals__groups"
    WHERE "customer" IS OLD."customer");

  INSERT INTO "totals" ("customer", "t0", "t1", "_rows") SELECT
    OLD."customer",
    (SELECT sum(value) FROM (SELECT +coalesce(CASE WHEN +member."items" IN (1, 2, 3) THEN member."weight" END, member."items" + NULL) COLLATE BINARY AS value FROM "orders" AS member
      INDEXED BY "totals__by_few"
      WHERE member."customer" COLLATE BINARY IS OLD."customer" AND +coalesce(CASE WHEN +member."items" IN (1, 2, 3) THEN member."weight" END, member."items" + NULL) COLLATE BINARY IS NOT NULL AND +member."status" COLLATE BINARY IN ('paid', 'sent', 'held')
      ORDER BY +coalesce(CASE WHEN +member."items" IN (1, 2, 3) THEN member."weight" END, member."items" + NULL) COLLATE BINARY ASC)),
    0 - (ifnull((SELECT row_count FROM "totals__tally_tag" INDEXED BY "totals__values_tag"
      WHERE +OLD."status" COLLATE BINARY IN ('paid', 'sent', 'held') AND key_0 IS OLD."customer" AND value = +OLD."tag" COLLATE BINARY), 0) = 0 AND OLD."tag" IS NOT NULL),
    0 - 1
  WHERE +OLD."status" COLLATE BINARY IN ('paid', 'sent', 'held') AND changes() = 0;

  UPDATE "totals__tally_tag" SET row_count = row_count + 1
  WHERE rowid = (SELECT rowid FROM "totals__tally_tag" INDEXED BY "totals__values_tag"
      WHERE +NEW."status" COLLATE BINARY IN ('paid', 'sent', 'held') AND key_0 IS NEW."customer" AND value = +NEW."tag" COLLATE BINARY);

  INSERT INTO "totals__tally_tag" SELECT
    NEW."customer",
    +NEW."tag" COLLATE BINARY,
    0 + 1
  WHERE changes() = 0 AND +NEW."status" COLLATE BINARY IN ('paid', 'sent', 'held') AND +NEW."tag" COLLATE BINARY IS NOT NULL;

  DELETE FROM "totals__tally_tag"
  WHERE row_count = 0 AND rowid = (SELECT rowid FROM "totals__tally_tag" INDEXED BY "totals__values_tag"
      WHERE +NEW."status" COLLATE BINARY IN ('paid', 'sent', 'held') AND key_0 IS NEW."customer" AND value = +NEW."tag" COLLATE BINARY);

  UPDATE "totals" SET
    "t0" = CASE WHEN "t0" IS NULL OR coalesce(CASE WHEN +NEW."items" IN (1, 2, 3) THEN NEW."weight" END, NEW."items" + NULL) COLLATE BINARY IS NOT NULL THEN (
      SELECT sum(value) FROM (SELECT +coalesce(CASE WHEN +member."items" IN (1, 2, 3) THEN member."weight" END, member."items" + NULL) COLLATE BINARY AS value FROM "orders" AS member
      INDEXED BY "totals__by_few"
      WHERE member."customer" COLLATE BINARY IS NEW."customer" AND +coalesce(CASE WHEN +member."items" IN (1, 2, 3) THEN member."weight" END, member."items" + NULL) COLLATE BINARY IS NOT NULL AND +member."status" COLLATE BINARY IN ('paid', 'sent', 'held')
      ORDER BY +coalesce(CASE WHEN +member."items" IN (1, 2, 3) THEN member."weight" END, member."items" + NULL) COLLATE BINARY ASC)
    ) ELSE "t0" END,
    "t1" = "t1" + (ifnull((SELECT row_count FROM "totals__tally_tag" INDEXED BY "totals__values_tag"
      WHERE +NEW."status" COLLATE BINARY IN ('paid', 'sent', 'held') AND key_0 IS NEW."customer" AND value = +NEW."tag" COLLATE BINARY), 0) = 1 AND NEW."tag" IS NOT NULL),
    "_rows" = "_rows" + 1
  WHERE +NEW."status" COLLATE BINARY IN ('paid', 'sent', 'held') AND rowid = (SELECT rowid FROM "totals" INDEXED BY "totals__groups"
    WHERE "customer" IS NEW."customer");

  INSERT INTO "totals" ("customer", "t0", "t1", "_rows") SELECT
    NEW."customer",
    (SELECT sum(value) FROM (SELECT +coalesce(CASE WHEN +member."items" IN (1, 2, 3) THEN member."weight" END, member."items" + NULL) COLLATE BINARY AS value FROM "orders" AS member
      INDEXED BY "totals__by_few"
      WHERE member."customer" COLLATE BINARY IS NEW."customer" AND +coalesce(CASE WHEN +member."items" IN (1, 2, 3) THEN member."weight" END, member."items" + NULL) COLLATE BINARY IS NOT NULL AND +member."status" COLLATE BINARY IN ('paid', 'sent', 'held')
      ORDER BY +coalesce(CASE WHEN +member."items" IN (1, 2, 3) THEN member."weight" END, member."items" + NULL) COLLATE BINARY ASC)),
    0 + (ifnull((SELECT row_count FROM "totals__tally_tag" INDEXED BY "totals__values_tag"
      WHERE +NEW."status" COLLATE BINARY IN ('paid', 'sent', 'held') AND key_0 IS NEW."customer" AND value = +NEW."tag" COLLATE BINARY), 0) = 1 AND NEW."tag" IS NOT NULL),
    0 + 1
  WHERE +NEW."status" COLLATE BINARY IN ('paid', 'sent', 'held') AND changes() = 0;

  DELETE FROM "totals"
  WHERE +OLD."status" COLLATE BINARY IN ('paid', 'sent', 'held') AND +"t1" = 0 AND +"_rows" = 0 AND rowid = (SELECT rowid FROM "totals" INDEXED BY "totals__groups"
    WHERE "customer" IS OLD."customer");

  DELETE FROM "totals"
  WHERE +NEW."status" COLLATE BINARY IN ('paid', 'sent', 'held') AND +"t1" = 0 AND +"_rows" = 0 AND rowid = (SELECT rowid FROM "totals" INDEXED BY "totals__groups"
    WHERE "customer" IS NEW."customer");
END;
-- next
CREATE TABLE "totals__guard" (depth INTEGER);
-- next
CREATE TRIGGER "totals__guard_probe"
BEFORE INSERT ON "totals__guard"
BEGIN
  INSERT INTO "totals__guard" SELECT 1 WHERE NEW.depth = 0;
  SELECT RAISE(ABORT, 'totals needs PRAGMA recursive_triggers = ON, to see the rows that REPLACE deletes')
  FROM "totals__guard";
  SELECT RAISE(IGNORE);
END;
-- next
CREATE TRIGGER "totals__guard_insert"
AFTER INSERT ON "orders"
BEGIN
  INSERT INTO "totals__guard" VALUES (0);
END;
-- next
CREATE TRIGGER "totals__guard_update"
BEFORE UPDATE OF "id", "rowid", "oid", "_rowid_" ON "orders"
BEGIN
  INSERT INTO "totals__guard" VALUES (0);
END;
